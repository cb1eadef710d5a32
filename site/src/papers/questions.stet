// The made-up test, and what a fifth grader might write for each number of points.

pub const full_marks = 5

pub type Points = Int where 0 <= it <= full_marks

pub table reason(points: Points) -> Str {
  0 => "Nothing that helps"
  1 => "A misconception"
  2 => "A partial start"
  3 => "Sound idea, with a slip"
  4 => "Right, little support"
  5 => "Right, and justified"
}

// `ease` is how many tenths of a point a student tends to earn over their own average.
pub table Question | ease: Int | prompt: Str {
  granola          | -2        | "Maya ate 1/2 of a granola bar and Leo ate 1/3. How much did they eat together?"
  decimals         | 4         | "Which is greater, 0.7 or 0.65? Show how you know."
  seats            | 3         | "A theater has 24 rows of 36 seats. How many seats is that?"
  buses            | 0         | "130 students go on a trip. A bus holds 40. How many buses do they need?"
  cubes            | 1         | "A box is 4 cubes long, 3 wide and 2 high. How many cubes fill it?"
  bigger           | -6        | "Sam says that multiplying always makes a number bigger. Is Sam right?"
}

pub table right_answer(question: Question) -> Str {
  :granola  => "5/6"
  :decimals => "0.7"
  :seats    => "864"
  :buses    => "4"
  :cubes    => "24"
  :bigger   => "No"
}

// A number line has the places, in hundredths, where the student put 0.65 and 0.7.
pub type Sketch =
  | bar(parts: Int, shaded: Int)
  | number_line(Int, Int)
  | area(List<Text>)
  | buses(List<Int>)
  | box(depth: Int, layers: Int)

pub data Answer { words: Text, sketch: Sketch? }

// A panelist is handed whole answers, so one can't have room for its marks.
pub proof fn an_answer_is_only_what_was_written(a: Answer, b: Answer) {
  claim (a == b) == (a.words == b.words and a.sketch == b.sketch)
}

// Returns the answers that earn these points. Their lengths vary, so length is a poor guide.
pub fn Question.answers(self, points: Points) -> List<Answer> {
  match self {
    :granola => granola(points)
    :decimals => decimals(points)
    :seats => seats(points)
    :buses => buses(points)
    :cubes => cubes(points)
    :bigger => bigger(points)
  }
}

fn says(words: Str) -> Answer { Answer { words, sketch: none } }
fn draws(take sketch: Sketch, words: Str) -> Answer { Answer { words, sketch } }

table granola(points: Points) -> List<Answer> {
  0 => [
    says("I dont get fractions"),
    says("1 + 2 + 1 + 3 = 7\nThey ate 7 granola bars and that is a lot"),
  ]
  1 => [
    draws(:bar(5, 2), "1/2 + 1/3 = 2/5"),
    says("2/5 because you add the tops and then you add the bottoms"),
  ]
  2 => [
    draws(:bar(6, 2), "You need sixths. 1/6 + 1/6 = 2/6"),
    draws(:bar(4, 3), "More than half but not all of it. Maybe 3/4"),
  ]
  3 => [
    says("1/2 = 3/6 and 1/3 = 2/6\n3/6 + 2/6 = 5/12"),
    draws(:bar(6, 4), "I cut it in sixths.\n3/6 + 2/6 = 4/6"),
  ]
  4 => [draws(:bar(6, 5), "5/6 I counted"), says("3 + 2 = 5\nso they ate 5/6")]
  5 => [
    draws(:bar(6, 5), "Sixths make the pieces the same size. 3/6 + 2/6 = 5/6"),
    says("1/2 = 3/6 and 1/3 = 2/6 so they ate 5/6 of the bar. Just 1/6 is left."),
  ]
}

table decimals(points: Points) -> List<Answer> {
  0 => [says("They both start with 0 so they are both nothing"), says("72")]
  1 => [
    says("0.65 because 65 is way more than 7"),
    draws(:number_line(65, 12), "0.65 is longer so its bigger"),
  ]
  2 => [
    says("0.7 because the shorter decimal is always bigger"),
    says("7 is tenths and 65 is hundredths but I forget what to do next"),
  ]
  3 => [
    says("0.7 = 0.70 and 70 is more than 65 so\n0.7 < 0.65"),
    draws(:number_line(40, 70), "0.7 is farther"),
  ]
  4 => [says("0.7 I added a zero"), draws(:number_line(65, 70), "0.7")]
  5 => [
    draws(:number_line(65, 70), "0.7 is 70 hundredths. That is 5 hundredths more than 0.65"),
    says("0.7 > 0.65\n7 dimes is 70 cents and that beats 65 cents."),
  ]
}

table seats(points: Points) -> List<Answer> {
  0 => [says("I went to a theater once and there was about 100"), says("36 - 24 = 12")]
  1 => [says("24 + 36 = 60 seats"), says("It says how many so you add. I got 60")]
  2 => [
    draws(:area(["600", "", "", "24"]), "600 + 24 = 624"),
    says("36 × 4 = 144\n36 × 2 = 72\n144 + 72 = 216 seats"),
  ]
  3 => [
    draws(:area(["600", "120", "120", "24"]), "I added them and got 764"),
    says("36 × 20 = 720\n36 × 4 = 124\n720 + 124 = 844 seats"),
  ]
  4 => [says("24 × 36 = 864"), says("864 seats. I did times in my head")]
  5 => [
    draws(:area(["600", "120", "120", "24"]), "600 + 240 + 24 = 864 seats"),
    says("20 rows is 720 seats and 4 more rows is 144.\n720 + 144 = 864 seats"),
  ]
}

table buses(points: Points) -> List<Answer> {
  0 => [says("1 really big bus"), says("I ran out of time")]
  1 => [says("130 - 40 = 90 buses"), says("130 + 40 = 170\nThey need 170 buses for the trip")]
  2 => [draws(:buses([40, 40]), "40 + 40 = 80 so more than 2"), says("130 ÷ 40 = 30 buses")]
  3 => [
    says("130 ÷ 40 = 3 R 10\nThey need 3 R 10 buses"),
    draws(:buses([40, 40, 40]), "3 buses and 10 left over"),
  ]
  4 => [says("130 ÷ 40\n4 buses"), says("4 because 3 is not enough")]
  5 => [
    draws(:buses([40, 40, 40, 10]), "4 buses. 3 only hold 120 and you cant leave 10 kids!"),
    says("3 × 40 = 120 so 10 kids still need a ride. Round up to 4 buses."),
  ]
}

table cubes(points: Points) -> List<Answer> {
  0 => [says("432 cubes"), says("It depends what else is in the box")]
  1 => [says("4 + 3 + 2 = 9 cubes"), says("A cube has 6 sides so it takes 6 to fill it")]
  2 => [
    draws(:box(0, 3), "4 × 3 = 12 cubes"),
    draws(:box(3, 2), "I counted the squares I can see. 26"),
  ]
  3 => [
    says("4 × 3 = 12\n12 × 2 = 26 cubes"),
    draws(:box(3, 2), "14 on the bottom and 2 layers is 28"),
  ]
  4 => [says("4 × 3 × 2 = 24"), draws(:box(3, 2), "24 cubes")]
  5 => [
    draws(:box(3, 2), "One layer is 4 × 3 = 12. Two layers make 24 cubes."),
    says("12 cubes cover the bottom. It is 2 high so 12 × 2 = 24 cubes."),
  ]
}

table bigger(points: Points) -> List<Answer> {
  0 => [says("Yes because Sam is smart"), says("I dont know")]
  1 => [
    says("Yes. Times makes it bigger and divide makes it smaller"),
    says("Yes 3 × 4 = 12 and 5 × 5 = 25"),
  ]
  2 => [
    says("No. I think it is a trick but I cant find one"),
    says("Mostly. Maybe not with the little numbers"),
  ]
  3 => [says("No because 1/2 × 8 = 2 and that is smaller"), says("No. 6 × 1 = 1 so it went down")]
  4 => [says("No. 5 × 0 = 0"), says("Not if you times by 1/2")]
  5 => [
    says("No. 8 × 1/2 = 4. If you multiply by less than 1 you only get part of it."),
    says("No. Times 1 stays the same and under 1 it shrinks, like 10 × 0.3 = 3"),
  ]
}
