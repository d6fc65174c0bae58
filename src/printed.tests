// Reads the rungs back out of what the command printed.

// As the member reads it. Angles are in degrees, and torques are in tenths of a newton-meter.
pub data Rung {
  number: Int,
  hip: Int,
  knee: Int,
  lean: F64,
  bands: Text,
  torques: Torques,
  jump: Int?,
  is_gap: Bool,
}

pub data Torques { elbow: Int, shoulder: Int, hip: Int, knee: Int }

fn whole(word: Str) -> Int { word.to_int() else panic("a whole number is printed here") }

fn tenths(word: Str) -> Int {
  expect word.cut('.').1?.size == 1
  whole(word.replace(".", ""))
}

// The ladder comes between the heading and the summary.
fn ladder_lines(output: Str) -> List<Str> { output.split_text("\n\n").list()[1].lines() }

pub fn table_rungs(output: Str) -> List<Rung> {
  ladder_lines(output)[1..].map(line => {
    words = line.words().filter(word => word != "GAP")
    Rung {
      number: whole(words[0]),
      hip: whole(words[1]),
      knee: whole(words[2]),
      lean: F64(tenths(words[3])) / 10.0,
      bands: words[9..].join(" "),
      torques: Torques {
        shoulder: tenths(words[4]),
        elbow: tenths(words[6]),
        hip: tenths(words[7]),
        knee: tenths(words[8]),
      },
      jump: if words[5] == "-" { none } else { tenths(words[5]) },
      is_gap: line.contains("GAP"),
    }
  })
}
