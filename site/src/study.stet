// The page's state, which is kept in the browser: the panel being set up, and the current round.
import json { Json }
import storage
import ./rules/chance { Seed }
import ./rules/levels { Level }
import ./rules/panel { Panel, Panelist }
import ./rules/report { Report }
import ./rules/round { Desk, Round }

const colleagues: List<Panelist> = [
  Panelist { name: "Ms. Okafor", reader: :moderate },
  Panelist { name: "Mr. Lindqvist", reader: :strict },
  Panelist { name: "Mrs. Delgado", reader: :lenient },
]

data Study { current: Round? = none }

Study is Json

live saved_draft = storage.slot("passing.panel", Panel {
  members: [Panelist { name: "You", reader: :person }] + colleagues,
  length: :short,
})

live saved = storage.slot("passing.study", Study {})

pub live draft = @saved_draft.value
pub live current = @saved.value.current
pub live report = @current?.reveal().map(revealed => Report(revealed))

pub fn set_draft(panel: Panel) { @saved_draft.set(panel) }

pub fn begin() {
  if Round.begin(@draft, new_seed()) is some(first) { open(first) }
}

pub fn judge(seen: Desk, level: Level) {
  @saved.change(it => if edit it.current is some(round) { round.judge(seen, level) })
}

pub fn take_back(seat: Size) {
  @saved.change(it => if edit it.current is some(round) { round.take_back(seat) })
}

pub fn end(meant: Round) {
  @saved.change(it => if edit it.current is some(round) and round.is_same_as(meant) { round.end() })
}

// Another tab may have begun a round already, and that one is kept.
fn open(first: Round) {
  @saved.change(it => if it.current is none { it.current = copy first })
}

fn new_seed() -> Seed { u32(Random.below(1 << 32)) }
