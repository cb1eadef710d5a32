// Helpers that read and forge what the page saves.
import json
import test_tabs { BrowserTab, open_tab }
import ../rules/levels { Level, Score }
import ../rules/verdicts { Sample, Verdict }

const study_key = "passing.study"

pub fn saved_study(tab: BrowserTab) -> Text? { tab.stored(:local, study_key) }

// The page takes this for another browser tab's save.
pub fn save_study(tab: BrowserTab, study: Text?, is_heard: Bool = true) {
  tab.store(:local, study_key, study, is_heard: is_heard)
}

pub fn edit_saved_study(tab: BrowserTab, part: Str, replacement: Str) {
  saved = saved_study(tab) else panic("a study was saved")
  expect saved.contains(part)
  save_study(tab, saved.replace(part, replacement))
}

// The saved form of a finished round in which these people gave these verdicts, four to a turn.
pub fn saved_round(names: [Text], calls: [(Score, Level)]) -> Text {
  members = names.map(name => json.fill(`{"name": ?, "reader": "person"}`, name)).join(",")
  var verdicts = List<Verdict>()
  for at, (score, level) in calls {
    verdicts.push(Verdict {
      seat: at / 4 % names.size,
      sample: Sample { score, version: 0 },
      level,
    })
  }

  `{"panel": {"members": [`
    + members
    + `], "length": "short"}, `
    + `"has_ended": true, "seed": 1, "verdicts": `
    + json.encode(verdicts)
    + "}"
}

pub fn open_report(names: [Text], calls: [(Score, Level)], browser: Str = "tab") -> BrowserTab {
  tab = open_tab("/", browser: browser)
  save_study(tab, `{"current": ` + saved_round(names, calls) + "}")
  tab
}

// Ends the open round or pinpointing in the browser's storage, as earlier versions of the page
// could before anyone had judged a paper.
pub fn save_as_ended(tab: BrowserTab) {
  edit_saved_study(tab, `"has_ended":false`, `"has_ended":true`)
}
