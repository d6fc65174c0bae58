// A picture in Braille characters, each of which has two columns of four dots.
import math { tau }
import vectors { Vec2, vec2 }

// In dots from the top left corner.
pub type Spot = Vec2<F64>

pub type Canvas { rows: List<List<u8>> }

// Unicode's bit for each dot of a character, by row and then by column.
const dot_bits: [[u8; 2]; 4] = [[0x01, 0x08], [0x02, 0x10], [0x04, 0x20], [0x40, 0x80]]

pub fn Canvas.new(columns: Size, rows: Size) -> Canvas {
  Canvas { rows: List.filled(rows, List.filled(columns, u8(0))) }
}

// A dot outside the canvas is cropped.
fn Canvas.dot(edit self, spot: Spot) {
  x = spot.x.floor().to_int(low: 0) else return
  y = spot.y.floor().to_int(low: 0) else return
  edit row = @rows.get(y / 4) else return
  edit cell = row.get(x / 2) else return
  cell |= dot_bits[y % 4][x % 2]
}

// A spacing above 1 makes a dotted line.
pub fn Canvas.line(edit self, from: Spot, to: Spot, spacing: Int = 1) {
  steps = max(1, whole_dots((to - from).max_abs_component()))
  for i in 0..=steps by spacing { @dot(from.mix(to, F64(i) / F64(steps))) }
}

pub fn Canvas.circle(edit self, center: Spot, radius: F64) {
  steps = whole_dots(2.0 * tau * radius)
  for i in 0..steps {
    angle = tau * F64(i) / F64(steps)
    @dot(center + vec2(angle.cos(), angle.sin()) * radius)
  }
}

pub fn whole_dots(length: F64) -> Size {
  length.ceil().to_int(0, u32.max_value()) else panic("a drawn length is finite and not negative")
}

pub fn Canvas.lines(self) -> List<Text> { @rows.map(row => row.map(character).join("")) }

fn character(bits: u8) -> Text {
  if bits == 0 { return " " }
  "{Char.of(0x2800 + u32(bits)) else panic("Unicode has all 256 patterns")}"
}

test "lines run across characters, and are cropped at the edges" {
  var canvas = Canvas(3, 2)
  canvas.line(vec2(-5.5, 0.5), vec2(20.5, 0.5))
  canvas.line(vec2(0.5, -3.5), vec2(0.5, 30.5))
  expect canvas.lines() == ["⡏⠉⠉", "⡇  "]
}

test "a dotted line skips dots" {
  var canvas = Canvas(4, 1)
  canvas.line(vec2(0.5, 3.5), vec2(7.5, 3.5), spacing: 3)
  expect canvas.lines() == ["⡀⢀ ⡀"]
}

test "a small circle is hollow" {
  var canvas = Canvas(2, 1)
  canvas.circle(vec2(2.0, 2.0), 1.9)
  expect canvas.lines() == ["⣏⣹"]
}
