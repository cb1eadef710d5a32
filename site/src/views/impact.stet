// How many students land in each level, how that would change with other cutoffs, and adopting
// them.
import icons { Icon }
import widgets/list_keys
import ../rules/levels { Boundary, Cutoffs, Level, score_count, top_score }
import ../rules/report { Report }
import ../rules/standing { Standing }
import ../rules/students
import ../rules/support { supports_level }
import ../store
import ./axis { Axis }
import ./unsaved { Unsaved }

pub view Impact(standing: Standing, is_latest: Bool) {
  live report = standing.report
  live adopted = standing.adopted
  var tried = standing.cutoffs()

  // The adoption may have been changed in another tab.
  task start_again {
    restart on @adopted

    @tried = standing.cutoffs()
  }

  <section class="part">
    <hgroup>
      <h2>"Where {students.total.with_commas()} students would land"</h2>
      <p>
        "Nudge a cutoff to see what a single point is worth. The panel's proposal stays as it is."
      </p>
    </hgroup>
    <div>
      <Histogram report={@report} tried={@tried}/>
      <Axis/>
    </div>
    <div class="totals">
      for level in Level.all {
        <div class="total level-{level.name}">
          <Total level={level} report={@report} tried={@tried}/>
          if Boundary.all.first_where(it => it.level == level) is some(boundary) {
            <Stepper boundary={boundary} cutoffs={edit @tried}/>
          }
        </div>
      }
    </div>
    if is_latest {
      <Decision tried={@tried} can_withdraw={@adopted is not none}/>
    }
    if @tried != standing.cutoffs() {
      (whose, start) = if @adopted is none {
        ("panel's", "proposal")
      } else {
        ("adopted", "adopted cutoffs")
      }
      <div class="row what-if">
        <strong>"These aren't the {whose} cutoffs."</strong>
        <button class="small" on.click={@tried = standing.cutoffs()}>"Back to the {start}"</button>
      </div>
    } else if @adopted is not none {
      <p role="status"><strong>"These are the adopted cutoffs."</strong></p>
    }
  </section>
}

view Decision(tried: Cutoffs, can_withdraw: Bool) {
  fn adopt() {
    store.adopt(tried)
    show_any_warning()
  }

  fn withdraw() {
    store.withdraw()
    Window.focus("adopt")
    show_any_warning()
  }

  fn show_any_warning() {
    if store.is_unsaved { Window.scroll_into_view("decision") }
  }

  <div id="decision" class="row decision">
    <button id="adopt" on.click={adopt()}>"Adopt"</button>
    if can_withdraw { <button on.click={withdraw()}>"Withdraw"</button> }
    <span class="muted">
      "Adopt makes these three the final cutoffs, and the report leads with them."
    </span>
    <Unsaved is_repeat={true}/>
  </div>
}

// The bars are one stop for the Tab key, and the arrows move between them.
view Histogram(report: Report, tried: Cutoffs) {
  var current: Size = 0
  live unsupported = Level.all.filter(level => not supports_level(report, tried, level))

  fn press(key: KeyEvent) {
    if key.alt or key.ctrl or key.meta { return }
    move = list_keys.move_for(key.key, :row) else return
    next = list_keys.item_after(move, @current, score_count, :stop, _ => true) else return
    key.prevent_default()
    Window.focus("bar-{next}")
  }

  <div
    class="by-score bars"
    role="group"
    aria-label="The number of students with each score"
    on.keydown={press(event)}
  >
    for score in 0..=top_score {
      (count, level) = (students.with_score(score), tried.level_of(score))
      label = "{count.with_commas()} students scored {score}"
      <div
        id="bar-{score}"
        class="bar level-{level.name}"
        class.unsupported={@unsupported.has(level)}
        style.height="{100 * count / students.most_with_one_score}%"
        role="img"
        aria-label={label}
        data-tip={label}
        tabindex={if score == @current { 0 } else { -1 }}
        on.focus={@current = score}
      ></div>
    }
  </div>
}

view Total(level: Level, report: Report, tried: Cutoffs) {
  live count = students.in_level(tried, level)
  live change = @count - students.in_level(report.proposal.cutoffs, level)

  <h3 class="swatch">"{level.title} " <small>{tried.span_of(level).label()}</small></h3>
  <p class="count">"{@count.with_commas()} " <small>{students.percent(@count)}</small></p>
  <p class="note">
    if @change != 0 {
      "{@change.abs().with_commas()} {if @change > 0 { "more" } else { "fewer" }} than proposed. "
    }
    if not supports_level(report, tried, level) { "Rests on an unsupported boundary." }
  </p>
}

view Stepper(boundary: Boundary, edit cutoffs: Cutoffs) {
  live lower = @cutoffs.nudged(boundary, -1)
  live higher = @cutoffs.nudged(boundary, 1)

  <div class="stepper">
    <button
      class="icon small"
      aria-label="Lower the {boundary.level.title} cutoff"
      disabled={@lower is none}
      on.click={@cutoffs = @lower else return}
    >
      <Icon name={icons.minus}/>
    </button>
    <output>"from {@cutoffs.at(boundary)}"</output>
    <button
      class="icon small"
      aria-label="Raise the {boundary.level.title} cutoff"
      disabled={@higher is none}
      on.click={@cutoffs = @higher else return}
    >
      <Icon name={icons.plus}/>
    </button>
  </div>
}
