stet 56 sha384:658c0ceddce032c2ec93ad0d6c2df790ca35b82e3f3ce2910de0543e517042ed50e513aa28f6096ac7d51be6bb79e9c1

// The sites that the page may load from or send to. It checks each address against this as it runs (stet doc NEEDS, Pages).
limits site
  may connect to self

  // Scores stay hidden until a sitting ends, so the page may use just these functions of one.
  // Before you list another that reads one, add it to `hides_its_scores` in proofs/sitting.stet.
  only site/src/rules/sitting may use site/src/rules/sitting.stet except site/src/rules/sitting.Sitting.begin, site/src/rules/sitting.Sitting.sign_in, site/src/rules/sitting.Sitting.judge, site/src/rules/sitting.Sitting.take_back, site/src/rules/sitting.Sitting.end, site/src/rules/sitting.Sitting.reveal, site/src/rules/sitting.Sitting.is_same_as, site/src/rules/sitting.Sitting.desk, site/src/rules/sitting.Sitting.judged, site/src/rules/sitting.Sitting.pinpointed_boundary, site/src/rules/sitting.Sitting.papers_each, site/src/rules/sitting.Sitting.planned, site/src/rules/sitting.Sitting.levels_given_by, site/src/rules/sitting.Sitting.can_take_back, site/src/rules/sitting.Sitting.has_heard_from_a_person

  // Nor may a view end a copy of the sitting, deal its papers again, or look up an answer's marks.
  only site/src/store, site/src/rules/study may use site/src/rules/sitting.Sitting.end
  only site/src/store may use site/src/rules/study.stet
  only site/src/rules/sitting may use site/src/rules/queue.stet
  only site/src/rules/report may use site/src/rules/eight_papers.EightPapers.new
  only site/src/store may use site/src/rules/report.Report.next_eight
  only site/src/rules/sitting, site/src/rules/queue, site/src/rules/eight_papers, site/src/views/unsealed may use site/src/papers/paper.stet
  only site/src/papers/paper, site/src/views/welcome may use site/src/papers/questions.Question.answers

ui site/
