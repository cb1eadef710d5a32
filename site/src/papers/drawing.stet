// Turns a student's sketch into wobbly pencil lines, in a box of 200 by 48.
import random
import ../rules/chance { Seed }
import ./questions { Sketch }

// A label is centered on its x and y.
pub data Label { text: Text, x: Int, y: Int }

pub type Drawing {
  pub readonly strokes: Text = "",
  pub readonly labels: List<Label> = [],
  rng: random.Rng,
}

pub fn Drawing.new(sketch: Sketch, hand: Seed) -> Drawing {
  var drawing = Drawing { rng: random.new(hand) }
  match sketch {
    :bar(parts, shaded) => drawing.bar(parts, shaded)
    :number_line(smaller, larger) => drawing.number_line(smaller, larger)
    :area(products) => drawing.area(products)
    :buses(loads) => for at, load in loads { drawing.bus(4 + 49 * at, load) }
    :box(depth, layers) => drawing.box(depth, layers)
  }

  drawing
}

fn Drawing.bar(edit self, parts: Int, shaded: Int) {
  width = 150 / parts
  @grid((4, 10), (width, 28), parts, 1)
  for x in 6..width * shaded - 3 by 5 { @line((x, 35), (x + 6, 13)) }
}

fn Drawing.number_line(edit self, smaller: Int, larger: Int) {
  @line((8, 24), (188, 24))
  @tick(0, "0", 39)
  @tick(100, "1", 39)
  @tick(smaller, "0.65", 39)
  @tick(larger, "0.7", 11)
}

fn Drawing.tick(edit self, hundredths: Int, text: Str, label_y: Int) {
  x = 8 + 180 * hundredths / 100
  @line((x, 19), (x, 29))
  @label(text, x, label_y)
}

fn Drawing.area(edit self, products: [Text]) {
  @grid((24, 13), (48, 17), 2, 2)
  @label("30", 48, 6)
  @label("6", 96, 6)
  @label("20", 12, 23)
  @label("4", 14, 40)
  for at, product in products { @label(product, 48 + 48 * (at % 2), 23 + 17 * (at / 2)) }
}

fn Drawing.bus(edit self, x: Int, load: Int) {
  @grid((x, 10), (40, 22), 1, 1)
  @label("{load}", x + 20, 22)
  for wheel in [x + 9, x + 31] { @strokes.add("M{wheel} 32a3.5 3.2 0 1 0 1 0") }
}

// The box is four cubes long. With no depth, it's a flat grid.
fn Drawing.box(edit self, depth: Int, layers: Int) {
  (cube, left, right) = (14, 6, 62)
  top = 46 - cube * layers
  (across, up) = (7 * depth, 5 * depth)
  @grid((left, top), (cube, cube), 4, layers)
  for x in left..=right by 14 { @line((x, top), (x + across, top - up)) }
  for y in top + cube..=46 by 14 { @line((right, y), (right + across, y - up)) }
  for step in 1..=depth {
    corner = (right + 7 * step, top - 5 * step)
    @line((left + 7 * step, corner.1), corner)
    @line(corner, (corner.0, corner.1 + cube * layers))
  }
}

fn Drawing.grid(edit self, corner: (Int, Int), cell: (Int, Int), columns: Int, rows: Int) {
  (left, top) = corner
  (right, bottom) = (left + cell.0 * columns, top + cell.1 * rows)
  for column in 0..=columns {
    @line((left + cell.0 * column, top), (left + cell.0 * column, bottom))
  }

  for row in 0..=rows {
    @line((left, top + cell.1 * row), (right, top + cell.1 * row))
  }
}

fn Drawing.line(edit self, from: (Int, Int), to: (Int, Int)) {
  start = @near(from)
  middle = @near(((from.0 + to.0) / 2, (from.1 + to.1) / 2))
  end = @near(to)
  @strokes.add("M{start}Q{middle} {end}")
}

fn Drawing.near(edit self, point: (Int, Int)) -> Text {
  x = F64(point.0) + 2.0 * @rng.float() - 1.0
  y = F64(point.1) + 2.0 * @rng.float() - 1.0
  "{x.to_fixed(1)} {y.to_fixed(1)}"
}

fn Drawing.label(edit self, text: Str, x: Int, y: Int) { @labels.push(Label { text, x, y }) }
