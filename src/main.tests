// Runs the real main on a simulated machine. The tests here cover the forms of its output, and
// those in command/ and model/ use these helpers for the rest.
import json
import server/scenarios { CommandResult, run_command, start_command, write_file }
import ./bands { Stock }
import ./body { Body }
import ./samples

// The example files are on the machine's disk, as me.json and crew.json.
pub fn with_tool(scene: fn()) {
  scenarios.run(
    main,
    autostart: false,
    files: [("me.json", samples.member_json), ("crew.json", samples.bands_json)],
    scene,
  )
}

pub fn write_member(member: Body, path: Str = "me.json") { write_file(path, json.encode(member)) }

pub fn write_bands(stock: Stock) { write_file("crew.json", json.encode(stock)) }

const tables = embed "../test/tables/"
const drawings = embed "../test/drawings/"

fn prints_file(folder: [(Str, [u8])], name: Str) -> CommandResult {
  file = folder.first_where(((path, _)) => path == "{name}.txt") else panic("there's such a file")
  CommandResult { stdout: file.1.utf8_lossy() }
}

// A run that succeeds, and prints exactly this file of test/tables/.
pub fn prints_table(name: Str) -> CommandResult { prints_file(tables, name) }

// A run that succeeds, and prints exactly this file of test/drawings/.
pub fn prints_drawing(name: Str) -> CommandResult { prints_file(drawings, name) }

test "the drawing shows each pose, its band and the gaps" with scenarios {
  with_tool(() => {
    expect run_command("me.json --bands crew.json --step 35 --angle-step 180 --max-bands 1")
      == prints_drawing("front_lever")
  })
}

test "a back lever and a planche are drawn with bands at the knees and ankles" with scenarios {
  (options, name) = each(
    ("--hold back-lever --loop knees --from 130 --angle-step 90", "back_lever"),
    (
      "--hold planche --loop ankles --anchor-ahead -60 --anchor-up 100 --from 150 --angle-step 180",
      "planche",
    ),
  )
  with_tool(() => {
    expect run_command("me.json --bands crew.json --step 70 --max-bands 1 {options}")
      == prints_drawing(name)
  })
}

test "each style is drawn, and named in its caption" with scenarios {
  with_tool(() => {
    expect run_command(
      "me.json --legs one-leg,half-lay,straddle --from 222 --step 8 --angle-step 90"
    ) == prints_drawing("styles")
  })
}

test "a one-leg pose is drawn with its band on the straight leg" with scenarios {
  with_tool(() => {
    options = "--legs one-leg --loop ankles --from 150 --angle-step 90 --step 40 --max-bands 1"
    expect run_command("me.json --bands crew.json {options}") == prints_drawing("one_leg_by_ankle")
  })
}

test "a table lists each rung, and marks the gaps" with scenarios {
  with_tool(() => {
    expect run_command("me.json --table --step 40 --angle-step 90") == prints_table("gap")
  })
}

const readme: Str = embed "../README.md"

test "the README's example runs as it's shown" with scenarios {
  options = "--step 35 --angle-step 180 --max-bands 1"
  expect readme.contains("examples/member.json --bands examples/bands.json {options}\n")
  with_tool(() => {
    for flag in ["", "--table"] {
      output = run_command("me.json --bands crew.json {options} {flag}").stdout
      expect readme.contains("```\n{output}```\n")
    }
  })
}

test "a reader that stops early, as head does, ends the command quietly" with scenarios {
  with_tool(() => {
    process = start_command("me.json")
    process.close_output()
    expect process.wait_for_exit(5s) == 141
    expect process.stderr() == ""
  })
}

test "the help goes to standard output" with scenarios {
  with_tool(() => {
    outcome = run_command("--help")
    expect outcome.exit_code == 0 and outcome.stderr == ""
    expect outcome.stdout.starts_with("usage: hold-ladder [options] MEMBER\n")
    expect outcome.stdout.contains("\n  --from-pose STYLE:ANGLE ")
    expect outcome.stdout.ends_with("\n  -h, --help\n")
  })
}
