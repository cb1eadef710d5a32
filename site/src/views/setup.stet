// The form that seats a panel.
import icons { Icon }
import ../rules/panel { Length, Panel, Panelist, Problem, Reader, max_members }
import ../store

pub view Setup() {
  live members = store.draft.members
  live problem = store.draft.problem()

  <form class="card" aria-labelledby="setup-title" on.submit={store.begin_first_round()}>
    <hgroup>
      <h2 id="setup-title">"Seat the panel"</h2>
      <p>"People take turns at this screen. Simulated colleagues can fill the other chairs."</p>
    </hgroup>
    <ul tabindex="-1">
      for seat, member in @members key seat { <Seat seat={seat} member={member}/> }
    </ul>
    <button
      type="button"
      class="ghost add"
      disabled={@members.size >= max_members}
      on.click={add_member()}
    >
      <Icon name={icons.plus}/>"Add a panelist"
    </button>
    <div class="row">
      <span id="length-label">"Papers for each panelist"</span>
      <div class="segmented end" role="group" aria-labelledby="length-label">
        for length in Length.all {
          <button
            type="button"
            aria-pressed={length == store.draft.length}
            on.click={store.set_draft(Panel { ..store.draft, length })}
          >
            "{length.papers_each}"
          </button>
        }
      </div>
    </div>
    if @problem is some(problem) {
      <p class="alert warning" role="status">{explain(problem)}</p>
    }
    <button class="primary begin" disabled={@problem is not none}>"Begin the round"</button>
  </form>
}

view Seat(seat: Size, member: Panelist) {
  <li>
    <input
      id="name-{seat}"
      aria-label="Name of panelist {seat + 1}"
      placeholder="Name"
      maxlength="24"
      autocomplete="off"
      value={member.name}
      on.input={set_member(seat, Panelist { ..member, name: value })}
    />
    <select
      aria-label="Kind of panelist {seat + 1}"
      value={member.reader}
      on.change={set_member(seat, Panelist { ..member, reader: value })}
    >
      for reader in Reader.all { <option value={reader.name}>{reader.title}</option> }
    </select>
    <button
      type="button"
      class="ghost icon"
      aria-label="Remove panelist {seat + 1}"
      on.click={remove_member(seat)}
    >
      <Icon name={icons.x}/>
    </button>
  </li>
}

fn add_member() {
  members = store.draft.members + [Panelist { name: "", reader: :person }]
  store.set_draft(Panel { ..store.draft, members })
  Window.focus("name-{members.size - 1}")
}

fn set_member(seat: Size, take member: Panelist) {
  var members = copy store.draft.members
  members[seat] = member
  store.set_draft(Panel { ..store.draft, members })
}

fn remove_member(seat: Size) {
  var members = copy store.draft.members
  _ = members.remove(seat)
  store.set_draft(Panel { ..store.draft, members })
}

fn explain(problem: Problem) -> Text {
  match problem {
    :nobody => "A panel needs at least one panelist."
    :too_many => "A panel has room for {max_members}."
    :unnamed(seat) => "Panelist {seat + 1} needs a name."
    :repeated(seat) => "Panelist {seat + 1} needs a name that nobody else has."
  }
}
