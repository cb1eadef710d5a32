// Makes up a student's paper whose answers really earn a sample's score.
import random
import ../rules/chance { Seed, dice }
import ../rules/levels { Score, score_count }
import ../rules/verdicts { Sample }
import ./questions { Answer, Points, Question, full_marks }

const question_count = 6

// All that a panelist gets to see, so it has no score and no points. The answers are in the order
// of the questions, and `hand` seeds the handwriting.
pub data Paper { hand: Seed, answers: List<Answer> }

pub data MarkedPaper { paper: Paper, marks: List<Points> }

pub fn make_up(seed: Seed, sample: Sample) -> MarkedPaper {
  claim result.marks.sum(points => Int(points)) == sample.score

  var rng = dice(seed, :writing, sample.version * score_count + sample.score)
  hand = u32.wrap(rng.next())
  marks = share_out(sample.score, edit rng)
  var answers = List<Answer>()
  for at, question in Question.all {
    answers.push(rng.choice(question.answers(marks[at])) else panic("every mark has an answer"))
  }

  MarkedPaper { paper: Paper { hand, answers }, marks }
}

// Two samples are one paper to a reader if their answers are the same, even in another hand.
pub spec fn reads_the_same(seed: Seed, a: Sample, b: Sample) -> Bool {
  make_up(seed, a).paper.answers == make_up(seed, b).paper.answers
}

// Spreads a score unevenly over the questions, as a real student's would be.
fn share_out(score: Score, edit rng: random.Rng) -> List<Points> {
  claim result.size == question_count and result.sum(points => Int(points)) == score

  var marks = List<Points>(), left: Int = score
  for at in 0..question_count {
    invariant marks.size == at and marks.sum(points => Int(points)) + left == score
    invariant 0 <= left <= full_marks * (question_count - at)

    tenths = 10 * left / (question_count - at) + Question.all[at].ease + rng.between(-14, 14)
    room_later = full_marks * (question_count - at - 1)
    points = ((tenths + 5) / 10).clamp(max(0, left - room_later), min(full_marks, left))
    marks.push(points)
    left -= points
  }

  marks
}
