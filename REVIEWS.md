# Reviews

## 2027-01-08, at 13378a6 (after adopting)

**No bug found.**

I tried these on the built page, in Chromium:
- 250 made-up rounds against a separate model that uses the max-min formula, with empty rounds, ties, backward verdicts and cutoffs at the ends of the scale. Each was nudged, adopted and withdrawn. The headline, the cards' cutoffs, the totals, the chart's flags and the cutoffs without each panelist all agreed.
- About 1,400 random steps across two tabs, with one to four panelists: judging, taking back, ending early, canceling, pinpointing, adopting and reloading. The reports that I opened matched the model, earlier ones kept their adoptions, and no open round showed a score.
- Double clicks at six window sizes, a held Enter, a frozen tab, Back into an open round, full storage, and saves that were cut short or broke a rule. The page said so whenever it couldn't save or read.
- The largest report (640 verdicts), on a phone and printed to sheets in dark mode. Its download, with names such as `=1+1`, quotes and Hebrew. A study of 70 reports, which opens in 0.6 s.

### For the owner to decide

None of these breaks a stated rule, but each could hurt a user.

1. **An adopted cutoff needs no evidence, and gets no warning.** In the ticket's round (7, 15 and 25 proposed, and no paper over 27), raise Advanced to 30 and Proficient to 29, and adopt. Passing begins at 29, for 861 students, though no paper was judged at or over it. The cards give the proposal, but neither they, the headline nor the totals say "unsupported", since that's only ever said of the proposal. Should SPEC.md's rule on unsupported boundaries apply to an adopted cutoff too?
2. **A killed browser loses an adoption without saying so.** I adopted 16, waited 20 seconds and killed Chromium. It reopened with nothing adopted, and passing at 15. README.md names this limit, but the final decision now depends on it, and the download doesn't hold the adoption.
3. **One report gives away most of the next round's scores.** The example's first report showed the marks of 69 to 71 of the test's 72 answers. In five tries, 85% to 98% of the next round's papers were made only of those answers. No whole paper came back. README.md names this limit, and also that the browser's storage holds an open round's scores.
4. **A round that's ended with no verdicts shuts the real report for good.** After Next round, End early and End the round, the empty report is the latest, and can't be removed. The earlier one can no longer be adopted, withdrawn or pinpointed. Adopt on the empty one takes 28, 29 and 30, though it does say that no paper was judged.
5. **Space judges a paper.** After a click on Basic, that button keeps the focus. So pressing Space to scroll down the next paper gives it Basic, unread. Take back undoes that, if it's noticed before the next person starts.

## 2027-01-08, at ad3cb3d (the same code, looking where the last review didn't)

**No bug found.**

I tried these on the built page, in Chromium:
- About 600 reports of rounds and pinpointings that the page dealt, against a separate model. I compared each card's counts and what it says of dependence, each panelist's lean and students moved, the solid and dashed curves, and the whole pinpointing section. All agreed.
- For 51 of those, with 304 verdicts given by the keys, I marked each paper from its words as it was dealt. Every one opened afterward with the same answers, handwriting, marks and verdict. Take back brought back the same paper, and the downloads matched.
- Studies from three older builds (3c42aeb, fd8b764 and 1a12935). A finished round keeps its papers and marks, and an open one keeps its waiting paper. An old tab that's left open can't overwrite an adoption, and says that it couldn't save.
- The keys, with the focus lost, behind a dialog, on the number pad and in other layouts. The form, with undo, an input method and odd names. A dialog, a paper or a tooltip left open while another tab moves on. Blocked storage.
- Screens 320 wide and 320 high, the widest name printed on A4, and a double tap where Start my turn or Break the seals comes up under the finger.

And these in tests that I didn't commit:
- Panels that judge by known cutoffs, 500 times each, at 12 papers. Four people found Proficient exactly 499 times, and one person came within two points 493 times. Where two people differed on six of the 31 scores, those got 40% of the papers after the first turns.
- Eight people who call everything Below Basic, or everything Advanced, through the longest round and all six pinpointings. The papers never ran out.

### For the owner to decide

The five above still stand. None of these breaks a rule in SPEC.md or README.md either.

6. **Once the warning about saving is dismissed, later saves fail in silence.** With storage full from Ana's second verdict on, I dismissed "Your changes couldn't be saved on this device." Ten more verdicts, Break the seals and Adopt brought no other warning, and the report said Adopted. A reload went back to paper 2 of 12.
7. **The next person can see and change the last one's verdicts.** Ana judges four papers. Ben's screen says "The others' verdicts stay hidden until the end", but if he presses Take back before Start my turn, her fourth verdict is gone. He sees her paper and how many she gave each level, and can judge it in her name. README.md allows Take back until he starts, and the page can't tell who pressed it.
8. **High contrast empties the chart of students.** With forced colors on, as in Windows' contrast themes, its bars aren't drawn, and the verdicts' tiles and the legend lose their levels' colors. The figures, the curves and the papers are still readable.
9. **The form lets two slips through.** A double click on Remove panelist 1 removes the first two, with no undo. And "Ana Li" is accepted beside the same name with two spaces in it, so a report can have two panelists who look alike.
