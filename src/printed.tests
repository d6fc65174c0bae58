// Reads the rungs back out of what the command printed.
import vectors { Vec2, vec2 }

// As the member reads it. Angles are in degrees, and torques are in tenths of a newton-meter.
pub data Rung {
  number: Int,
  legs: Text?,  // none if the style isn't printed
  hip: Int,
  knee: Int,
  lean: F64,
  bands: Text,
  torques: Torques,
  jump: Int?,
  is_gap: Bool,
}

pub data Torques { elbow: Int, shoulder: Int, hip: Int, knee: Int }

fn whole(word: Str) -> Int { word.to_int() else panic("a whole number is printed here") }

fn tenths(word: Str) -> Int {
  expect word.cut('.').1?.size == 1
  whole(word.replace(".", ""))
}

// The ladder comes between the heading and the summary.
fn ladder_lines(output: Str) -> List<Str> { output.split_text("\n\n").list()[1].lines() }

pub fn table_rungs(output: Str) -> List<Rung> {
  lines = ladder_lines(output)
  lines[1..].map(line => {
    var words = line.words().filter(word => word != "GAP"), legs: Text? = none
    if lines[0].words().get(1) == "Legs" {
      style = words.remove(1)
      legs = if style == "straddle" { "{style} {words.remove(1)}" } else { "{style}" }
    }

    Rung {
      number: whole(words[0]),
      legs,
      hip: whole(words[1]),
      knee: whole(words[2]),
      lean: F64(tenths(words[3])) / 10.0,
      bands: words[9..].join(" "),
      torques: Torques {
        shoulder: tenths(words[4]),
        elbow: tenths(words[6]),
        hip: tenths(words[7]),
        knee: tenths(words[8]),
      },
      jump: if words[5] == "-" { none } else { tenths(words[5]) },
      is_gap: line.contains("GAP"),
    }
  })
}

// A rung of the drawing, with what the table leaves out.
pub data Panel { rung: Rung, shoulder_angle: F64, pull: Pull?, is_goal: Bool, picture: Picture }

pub data Pull { kg: F64, cm: F64 }

// In dots from the top left corner. Each dot is given by its middle.
pub data Picture { size: Vec2<F64>, dots: List<Vec2<F64>> }

// The column and row of Braille's dots 1 to 8.
const braille_dots = [(0, 0), (0, 1), (0, 2), (1, 0), (1, 1), (1, 2), (0, 3), (1, 3)]

fn read_picture(rows: [Text]) -> Picture {
  var dots = List<Vec2<F64>>()
  for row, text in rows {
    expect text.char_count() == rows[0].char_count()
    for column, character in text.char_list() {
      bits = if character == ' ' { 0 } else { Int(character) - 0x2800 }
      expect 0 <= bits < 256
      for bit, (x, y) in braille_dots {
        if ((bits >> bit) & 1) == 1 { dots.push(vec2(F64(2 * column + x), F64(4 * row + y)) + 0.5) }
      }
    }
  }

  Picture { size: vec2(F64(2 * rows[0].char_count()), F64(4 * rows.size)), dots }
}

// Returns what the line has in place of each "_" in the pattern. The rest has to match.
fn blanks(line: Str, pattern: Str) -> List<Text> {
  fixed = pattern.split('_').list()
  expect line.starts_with(fixed[0])
  var rest = line.trim_prefix(fixed[0]), found = List<Text>()
  for ending in fixed[1..] {
    expect rest.contains(ending)
    size = if ending.is_empty() { rest.size } else { rest.cut_text(ending).0.size }
    found.push(rest[..size])
    rest = rest[size + ending.size..]
  }

  expect rest == ""
  found
}

// What the heading says that there's no pose for.
pub type Notice = tuck_with_no_band | single_band(name: Text, reason: Text)

fn read_notice(line: Str) -> Notice {
  statement = line.cut(':').0
  if statement == "With no band, the tightest tuck is left out" { return :tuck_with_no_band }
  words = blanks(line, `The band "_" suits no shape when one is used alone: _.`)
  :single_band(words[0], words[1])
}

fn heading_lines(output: Str) -> List<Str> { output.cut_text("\n\n").0.lines() }

const strain_warning = "Rungs where a hip or a knee carries over 5 N·m more than in the goal: "

// The rungs that the heading's last line warns of.
pub fn strained_rungs(output: Str) -> List<Int> {
  numbers = heading_lines(output).last()?.strip_prefix(strain_warning) else return []
  blanks(numbers, "_.")[0].split_text(", ").map(number => whole(number))
}

// A notice has its reason after a colon.
fn notices(output: Str) -> List<Notice> {
  var lines = heading_lines(output)
  if not strained_rungs(output).is_empty() { _ = lines.pop() }
  lines.filter(line => line.has(':')).map(line => read_notice(line))
}

// A run with --table, with what its heading says.
pub data Table { rungs: List<Rung>, notices: List<Notice>, strained_rungs: List<Int> }

pub fn read_table(output: Str) -> Table {
  Table {
    rungs: table_rungs(output),
    notices: notices(output),
    strained_rungs: strained_rungs(output),
  }
}

// What the member is told of their shoulder, in degrees.
pub data Need { angle: F64, range: (Int, Int) }

// Reads the line that has this statement, if it blames the shoulder's range.
pub fn shoulder_need(output: Str, statement: Str) -> Need? {
  reason = "{statement}: the lean that balances it is outside the shoulder's range"
  rest = try output.cut_text(reason).1
  numbers = blanks(rest.lines()[0].trim_suffix("."), " (it needs _°, and the range is _° to _°)")
  Need { angle: F64(tenths(numbers[0])) / 10.0, range: (whole(numbers[1]), whole(numbers[2])) }
}

// `rows` are the lines between the rails, and `label` is on the rung below them.
fn read_panel(rows: [Str], label: Str) -> Panel {
  var caption = rows.map(row => blanks(row, "║_║_")[1]).filter(words => not words.is_empty())
  style: Text? = if caption[3].starts_with(" Legs: ") {
    blanks(caption.remove(3), " Legs: _")[0]
  } else {
    none
  }

  expect caption.size is 5 | 6
  effort = blanks(caption[0], " Shoulder _ N·m_")
  others = blanks(caption[1], " Elbow _, hip _, knee _").map(word => tenths(word))
  arms = blanks(caption[2], " Lean _°, shoulder at _°").map(word => F64(tenths(word)) / 10.0)
  wording = if style == "one-leg" {
    " Bent hip at _°, knee at _°"
  } else {
    " Hips at _°, knees at _°"
  }

  legs = blanks(caption[3], wording).map(word => whole(word))
  Panel {
    rung: Rung {
      number: whole(blanks(label.trim_suffix(", the goal"), "Rung _")[0]),
      legs: style,
      hip: legs[0],
      knee: legs[1],
      lean: arms[0],
      bands: blanks(caption[4], " Bands: _")[0],
      torques: Torques {
        shoulder: tenths(effort[0]),
        elbow: others[0],
        hip: others[1],
        knee: others[2],
      },
      jump: if effort[1] == "" { none } else { tenths(blanks(effort[1], " (+_)")[0]) },
      is_gap: false,
    },
    shoulder_angle: arms[1],
    pull: caption.get(5).map(line => {
      numbers = blanks(line, " Pull _ kg at _ cm")
      Pull { kg: F64(tenths(numbers[0])) / 10.0, cm: F64(whole(numbers[1])) }
    }),
    is_goal: label.ends_with(", the goal"),
    picture: read_picture(rows.map(row => blanks(row, "║_║_")[0])),
  }
}

// From the bottom of the drawing to the top.
pub fn panels(output: Str) -> List<Panel> {
  var found = List<Panel>(), rows = List<Str>()
  for line in ladder_lines(output) {
    if line.starts_with("║") {
      rows.push(line)
    } else if line.starts_with("╠") {
      found.push(read_panel(rows, blanks(line, "╠_═ _ ═_╣")[1]))
      rows.clear()
    } else {
      edit above = found[found.size - 1].rung
      expect above.jump == tenths(blanks(line, "╎_GAP of _ N·m_╎")[1]) and not above.is_gap
      above.is_gap = true
    }
  }

  expect rows.is_empty()
  found.reversed()
}
