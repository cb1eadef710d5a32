import ./drawing { Drawing }
import ./questions { Question, full_marks }

test "every answer and every label of a sketch can be written" {
  for answer in each(Question.all).answers(each(0..=full_marks)) {
    var text = answer.words.replace("\n", "").replace(" ", "")
    if answer.sketch is some(sketch) {
      for label in Drawing(sketch, 1).labels { text.add(label.text) }
    }

    expect write(text, 1, 0).letters.size == text.char_count()
  }
}

test "a student writes the same way each time, and unlike the next student" {
  expect write("buses", 1, 0) == write("buses", 1, 0)
  expect write("buses", 1, 0) != write("buses", 2, 0)
}
