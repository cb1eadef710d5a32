// How many students land in each level, and how that would change with other cutoffs.
import icons { Icon }
import widgets/list_keys
import ../rules/levels { Boundary, Cutoffs, Level, score_count, top_score }
import ../rules/proposal { Proposal }
import ../rules/students
import ./axis { Axis }

pub view Impact(proposal: Proposal) {
  var tried = proposal.cutoffs

  <section class="part">
    <hgroup>
      <h2>"Where {students.total.with_commas()} students would land"</h2>
      <p>
        "Nudge a cutoff to see what a single point is worth. The panel's proposal stays as it is."
      </p>
    </hgroup>
    <div>
      <Histogram proposal={proposal} tried={@tried}/>
      <Axis/>
    </div>
    <div class="totals">
      for level in Level.all {
        <div class="total level-{level.name}">
          <Total level={level} proposal={proposal} tried={@tried}/>
          if Boundary.all.first_where(it => it.level == level) is some(boundary) {
            <Stepper boundary={boundary} cutoffs={edit @tried}/>
          }
        </div>
      }
    </div>
    if @tried != proposal.cutoffs {
      <div class="row what-if">
        <strong>"These aren't the panel's cutoffs."</strong>
        <button class="small" on.click={@tried = proposal.cutoffs}>"Back to the proposal"</button>
      </div>
    }
  </section>
}

// The bars are one stop for the Tab key, and the arrows move between them.
view Histogram(proposal: Proposal, tried: Cutoffs) {
  var current: Size = 0

  fn press(key: KeyEvent) {
    if key.alt or key.ctrl or key.meta { return }
    move = list_keys.move_for(key.key, :row) else return
    next = list_keys.item_after(move, @current, score_count, :stop, _ => true) else return
    key.prevent_default()
    Window.focus("bar-{next}")
  }

  <div
    class="by-score bars"
    role="group"
    aria-label="The number of students with each score"
    on.keydown={press(event)}
  >
    for score in 0..=top_score {
      (count, level) = (students.with_score(score), tried.level_of(score))
      label = "{count.with_commas()} students scored {score}"
      <div
        id="bar-{score}"
        class="bar level-{level.name}"
        class.uncertain={not proposal.is_settled(level)}
        style.height="{100 * count / students.most_with_one_score}%"
        role="img"
        aria-label={label}
        data-tip={label}
        tabindex={if score == @current { 0 } else { -1 }}
        on.focus={@current = score}
      ></div>
    }
  </div>
}

view Total(level: Level, proposal: Proposal, tried: Cutoffs) {
  live count = students.in_level(tried, level)
  live change = @count - students.in_level(proposal.cutoffs, level)

  <h3 class="swatch">"{level.title} " <small>{tried.span_of(level).label()}</small></h3>
  <p class="count">"{@count.with_commas()} " <small>{students.percent(@count)}</small></p>
  <p class="note">
    if @change != 0 {
      "{@change.abs().with_commas()} {if @change > 0 { "more" } else { "fewer" }} than proposed. "
    }
    if not proposal.is_settled(level) { "Rests on an unsupported boundary." }
  </p>
}

view Stepper(boundary: Boundary, edit cutoffs: Cutoffs) {
  live lower = @cutoffs.nudged(boundary, -1)
  live higher = @cutoffs.nudged(boundary, 1)

  <div class="stepper">
    <button
      class="icon small"
      aria-label="Lower the {boundary.level.title} cutoff"
      disabled={@lower is none}
      on.click={@cutoffs = @lower else return}
    >
      <Icon name={icons.minus}/>
    </button>
    <output>"from {@cutoffs.at(boundary)}"</output>
    <button
      class="icon small"
      aria-label="Raise the {boundary.level.title} cutoff"
      disabled={@higher is none}
      on.click={@cutoffs = @higher else return}
    >
      <Icon name={icons.plus}/>
    </button>
  </div>
}
