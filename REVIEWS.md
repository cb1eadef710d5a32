# Reviews

## 2027-01-08, at 13378a6 (after adopting)

**No bug found.**

I tried these on the built page, in Chromium:
- 250 made-up rounds against a separate model that uses the max-min formula, with empty rounds, ties, backward verdicts and cutoffs at the ends of the scale. Each was nudged, adopted and withdrawn. The headline, the cards' cutoffs, the totals, the chart's flags and the cutoffs without each panelist all agreed.
- About 1,400 random steps across two tabs, with one to four panelists: judging, taking back, ending early, canceling, pinpointing, adopting and reloading. The reports that I opened matched the model, earlier ones kept their adoptions, and no open round showed a score.
- Double clicks at six window sizes, a held Enter, a frozen tab, Back into an open round, full storage, and saves that were cut short or broke a rule. The page said so whenever it couldn't save or read.
- The largest report (640 verdicts), on a phone and printed to sheets in dark mode. Its download, with names such as `=1+1`, quotes and Hebrew. A study of 70 reports, which opens in 0.6 s.

### For the owner to decide

None of these breaks a stated rule, but each could hurt a user.

1. **An adopted cutoff needs no evidence, and gets no warning.** In the ticket's round (7, 15 and 25 proposed, and no paper over 27), raise Advanced to 30 and Proficient to 29, and adopt. Passing begins at 29, for 861 students, though no paper was judged at or over it. The cards give the proposal, but neither they, the headline nor the totals say "unsupported", since that's only ever said of the proposal. Should SPEC.md's rule on unsupported boundaries apply to an adopted cutoff too?
2. **A killed browser loses an adoption without saying so.** I adopted 16, waited 20 seconds and killed Chromium. It reopened with nothing adopted, and passing at 15. README.md names this limit, but the final decision now depends on it, and the download doesn't hold the adoption.
3. **One report gives away most of the next round's scores.** The example's first report showed the marks of 69 to 71 of the test's 72 answers. In five tries, 85% to 98% of the next round's papers were made only of those answers. No whole paper came back. README.md names this limit, and also that the browser's storage holds an open round's scores.
4. **A round that's ended with no verdicts shuts the real report for good.** After Next round, End early and End the round, the empty report is the latest, and can't be removed. The earlier one can no longer be adopted, withdrawn or pinpointed. Adopt on the empty one takes 28, 29 and 30, though it does say that no paper was judged.
5. **Space judges a paper.** After a click on Basic, that button keeps the focus. So pressing Space to scroll down the next paper gives it Basic, unread. Take back undoes that, if it's noticed before the next person starts.
