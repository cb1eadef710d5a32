// The warning that shows for as long as anything is unsaved.
import ../store

// It takes room of its own, so that it covers nothing. The one at the top of the page can then be
// out of sight, so it's repeated by Adopt and over a marked paper. A repeat isn't announced.
pub view Unsaved(is_repeat: Bool = false) {
  if store.is_unsaved {
    <div class="alert danger unsaved" role={if is_repeat { "note" } else { "alert" }}>
      <p>
        <strong>"Your changes couldn't be saved on this device."</strong>
        " A reload would lose them. The browser's storage may be full. "
        "You can go on, and each change tries again."
      </p>
    </div>
  }
}
