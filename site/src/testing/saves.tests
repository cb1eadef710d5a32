// Helpers that forge what the page saves.
import json
import test_tabs { BrowserTab, open_tab }
import ../rules/levels { Level, Score }
import ../rules/verdicts { Sample, Verdict }

// The saved form of a finished round in which these people gave these verdicts, four to a turn.
pub fn saved_round(names: [Text], calls: [(Score, Level)]) -> Text {
  members = names.map(name => json.fill(`{"name": ?, "reader": "person"}`, name)).join(",")
  var verdicts = List<Verdict>()
  for at, (score, level) in calls {
    verdicts.push(Verdict {
      seat: at / 4 % names.size,
      sample: Sample { score, version: 0 },
      level,
    })
  }

  `{"panel": {"members": [`
    + members
    + `], "length": "short"}, `
    + `"has_ended": true, "seed": 1, "verdicts": `
    + json.encode(verdicts)
    + "}"
}

pub fn open_report(names: [Text], calls: [(Score, Level)], browser: Str = "tab") -> BrowserTab {
  tab = open_tab("/", browser: browser)
  tab.store(:local, "passing.study", `{"current": ` + saved_round(names, calls) + "}")
  tab
}

// Ends the open round or pinpointing in the browser's storage, as earlier versions of the page
// could before anyone had judged a paper.
pub fn save_as_ended(tab: BrowserTab) {
  saved = tab.stored(:local, "passing.study") else panic("the round was saved")
  tab.store(:local, "passing.study", saved.replace(`"has_ended":false`, `"has_ended":true`))
}
