// A student's paper, in their own handwriting.
import ../papers/drawing { Drawing }
import ../papers/handwriting { Word, line_height }
import ../papers/paper { Paper }
import ../papers/questions { Answer, Points, Question, Sketch, full_marks }
import ../rules/chance { Seed }

// `marks` are the scorer's, which only an ended sitting can supply.
pub view Sheet(paper: Paper, marks: [Points] = []) {
  <article class="sheet light" aria-label="Student's paper">
    <header>
      <span>"Grade 5 Mathematics"</span>
      <span class="score">
        "Score "
        if marks.is_empty() {
          <span class="sealed">"sealed"</span>
        } else {
          <strong>"{marks.sum(points => Int(points))}"</strong>
        }
      </span>
    </header>
    <ol>
      for at, answer in paper.answers key at {
        <li>
          question = Question.all[at]
          <p class="prompt">
            <b>"{at + 1}. "</b>
            "{question.prompt} "
            <small>"Key: {questions.right_answer(question)}"</small>
          </p>
          <Written answer={answer} hand={paper.hand}/>
          if marks.get(at) is some(points) {
            <p class="mark"><b>"{points}/{full_marks} "</b>{questions.reason(points)}</p>
          }
        </li>
      }
    </ol>
  </article>
}

pub view Written(answer: Answer, hand: Seed) {
  <div class="written pencil-{hand % 3}">
    if answer.sketch is some(sketch) { <Sketched sketch={sketch} hand={hand}/> }
    <p class="sr-only answer">{answer.words}</p>
    for row, line in answer.words.lines() key row {
      <div class="line" aria-hidden="true">
        for at, text in line.split(' ').list() key at {
          word = handwriting.write(text, hand, row + at)
          <svg
            viewBox="0 0 {word.width} {line_height}"
            style.width="{word.width / F64(line_height)}em"
          >
            <Strokes word={word}/>
          </svg>
        }
      </div>
    }
  </div>
}

view Sketched(sketch: Sketch, hand: Seed) {
  live drawn = Drawing(sketch, hand)

  <svg class="sketch" viewBox="0 0 200 48" role="img" aria-label={describe(sketch)}>
    <path d={@drawn.strokes}/>
    for at, label in @drawn.labels key at {
      word = handwriting.write(label.text, hand, at)
      <g transform="translate({label.x} {label.y}) scale(0.55) translate({-word.width / 2.0} -14)">
        <Strokes word={word}/>
      </g>
    }
  </svg>
}

view Strokes(word: Word) {
  for at, letter in word.letters key at { <path d={letter.strokes} transform={letter.transform}/> }
}

fn describe(sketch: Sketch) -> Text {
  match sketch {
    :bar(parts, shaded) => "A bar in {parts} parts, with {shaded} shaded"
    :number_line(smaller, larger) =>
      "A line from 0 to 1, with 0.65 at {smaller}% and 0.7 at {larger}%"
    :area(products) => "A grid of 30 and 6 by 20 and 4, which holds {products.join(" ")}"
    :buses(loads) => "Buses that carry {loads.map(load => "{load}").join(", ")}"
    :box(0, layers) => "A flat grid of 4 by {layers} squares"
    :box(depth, layers) => "A box of 4 by {depth} by {layers} cubes"
  }
}
