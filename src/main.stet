// The command: reads the options and the two files, and prints a ladder.
import cli
import io
import system
import vectors { vec2 }
import ./bands { Stock }
import ./body
import ./drawing
import ./figure { Hold, Loop, Style }
import ./ladder { Rung, Step }
import ./naming { Named }
import ./plan { Request }
import ./poses { Torque }
import ./report
import ./shapes { AngleStep }
import ./starts { Start }
import ./statics { Rig, Setup }

type OffsetCm = Int where -1000 <= it <= 1000
type StartTorque = Torque where it >= 0, "can't be negative"

// A comma-separated list, such as "one-leg,straddle".
data Styles { listed: List<Style> }

Styles is Shown {
  fn text(self) -> Text { @listed.map(style => style.title).join(",") }
}

Styles is FromText {
  misfit = "must be a comma-separated list of together, one-leg, half-lay or straddle"

  fn read(text: Str) -> Styles? {
    var listed = List<Style>()
    for title in text.split(',') { listed.push(try Style.from_title(title)) }
    Styles { listed }
  }
}

// Plans balanced poses that rise gradually from a tucked bar hold to a straight one.
data Options {
  member: cli.File,           // a JSON file of lengths, masses and joint ranges
  bands: cli.File?,           // a JSON file of the crew's bands
  hold: Hold = :front_lever,  // the hold to work toward
  // any of together (the default), one-leg, half-lay and straddle, with commas between
  legs: Styles?,
  step: Step = 10,     // the largest jump in shoulder torque that isn't a gap, in N·m
  from: StartTorque?,  // start at this shoulder torque or just below it, and not at the tuck
  // or start at this pose with no band, such as together:80 (hips), one-leg:100 (the bent hip),
  // half-lay:90 (knees) or straddle:40 (spread)
  from_pose: Named?,
  // the degrees between one hip angle, knee angle or spread and the next
  angle_step: AngleStep = 15,
  max_bands: Size = 2,  // the most bands to use at once
  loop_at: Loop = :hips,  // where bands go around the body
  anchor_up: OffsetCm?,  // how far above the bar bands are tied (default 0, or 120 for a planche)
  anchor_ahead: OffsetCm = 0,  // how far from the bar they're tied, toward the head
  as_table: Bool,  // print a table in place of the drawing
} where from is none or from_pose is none, "--from and --from-pose can't both be given"

Options is cli.Cli {
  member as "MEMBER"
  bands as "--bands FILE"
  hold as "--hold"
  legs as "--legs STYLES"
  step as "--step TORQUE"
  from as "--from TORQUE"
  from_pose as "--from-pose STYLE:ANGLE"
  as_table as "--table"
  loop_at as "--loop"
  anchor_up as "--anchor-up CM"
  anchor_ahead as "--anchor-ahead CM"
}

fn Options.styles(self) -> List<Style> {
  if @legs is some(legs) { legs.listed } else { [:together] }
}

fn Options.start(self) -> Start {
  if @from_pose is some(named) { return :pose(named) }
  if @from is some(torque) { :torque(torque) } else { :tuck }
}

// Each holds the message for the user.
type Failure = no_ladder(Text) | bad_input(Text) | output_lost(Text)

fn Failure.cant_start(named: Named, why: Str) -> Failure {
  :bad_input("the ladder can't start from --from-pose {named}: {why}")
}

// If a straddle was named as the start, the message says so, as it does for any other named pose.
fn Failure.no_spread(options: Options) -> Failure {
  missing = "{options.member.path()}: \"ranges.max_spread_deg\": is needed for a straddle"
  if options.from_pose is some(named) and named.style == :straddle {
    Failure.cant_start(named, missing)
  } else {
    :bad_input(missing)
  }
}

fn read_file<T: Owned, E: Shown>(path: Path, parse: fn([u8]) -> T fails E) -> T {
  source = io.read(path) catch e { fail Failure.bad_input("{e}") }
  parse(source) catch e { fail Failure.bad_input("{path}: {e}") }
}

fn read_setup(options: Options) -> Setup {
  claim if succeeds {
    result.hold == options.hold and result.rig.loop_at == options.loop_at
  }

  claim if succeeds { shapes.has_ranges_for(result.body.ranges, options.styles()) }

  member = read_file(options.member.path(), body.read)
  if options.styles().has(:straddle) and member.ranges.max_spread_deg is none {
    fail Failure.no_spread(options)
  }

  stock = if options.bands is some(file) {
    read_file(file.path(), bands.read)
  } else {
    Stock { bands: [] }
  }

  // A planche is above the bar, so a band that's tied to the bar would pull it down.
  up_cm = options.anchor_up else (if options.hold == :planche { 120 } else { 0 })
  anchor = vec2(F64(options.anchor_ahead), F64(up_cm)) / 100.0
  Setup { body: member, hold: options.hold, stock, rig: Rig { anchor, loop_at: options.loop_at } }
}

spec fn keeps_rules(options: Options, setup: Setup, rungs: [Rung]) -> Bool {
  ladder.rises_and_marks_gaps(rungs, options.step)
    and plan.is_goal(setup, rungs[rungs.size - 1].pose.stance)
    and (if options.from_pose is some(named) {
      naming.is_named_stance(setup.body.ranges, named, rungs[0].pose.stance)
    })
    and every rung in rungs {
      poses.is_sound(setup, rung.pose)
        and rung.pose.stance.counts.sum() <= options.max_bands
        and (options.styles().has(rung.pose.style())
          or shapes.is_tuck_or_goal(setup.body.ranges, rung.pose.stance.shape))
    }
}

fn run(options: Options) {
  // The planner's claims are about its arguments, so those have to be what the member asked for.
  claim before plan.make(planned_for, asked) {
    planned_for.hold == options.hold
      and planned_for.rig.loop_at == options.loop_at
      and asked.step == options.step
      and asked.angle_step == options.angle_step
      and asked.bands_at_once == options.max_bands
      and match asked.start {
        :tuck => options.from is none and options.from_pose is none
        :torque(torque) => options.from == torque
        :pose(named) => options.from_pose == named
      }
      and asked.styles == (options.legs?.listed else [:together])
  }

  claim before drawing.draw(shown, rungs, _) {
    last read_setup returned given
      and identical(shown, given)
      and keeps_rules(options, given, rungs)
  }

  claim before report.rung_table(stock, rungs, _) {
    last read_setup returned given
      and identical(stock, given.stock)
      and keeps_rules(options, given, rungs)
  }

  setup = read_setup(options)
  request = Request {
    step: options.step,
    angle_step: options.angle_step,
    bands_at_once: options.max_bands,
    start: options.start(),
    styles: options.styles(),
  }

  planned = plan.make(setup, request) catch e {
    match e {
      plan.NoGoal { refusal } =>
        fail Failure.no_ladder("the goal can't be held: {report.explain(setup, refusal)}")
      starts.NoStart { named, refusal } =>
        fail Failure.cant_start(named, report.explain_start(setup, refusal))
    }
  }

  names_legs = options.legs is not none
  sections = [
    report.heading(setup, request, planned),
    if options.as_table {
      report.rung_table(setup.stock, planned.rungs, names_legs)
    } else {
      drawing.draw(setup, planned.rungs, names_legs)
    },
    report.summary(planned.rungs, request),
  ]
  print(sections.join("\n"))
}

fn print(text: Str) {
  io.with_stdout(add => add(text)) catch e {
    fail Failure.output_lost("the output is incomplete: {e}")
  }
}

fn Failure.report(self) -> u8 {
  (exit_code, message) = match self {
    :no_ladder(text) => (u8(1), text[..])
    :bad_input(text) => (u8(2), text[..])
    :output_lost(text) => (u8(3), text[..])
  }

  io.report(exit_code, "hold-ladder: {system.unquoted_line(message)}")
}

fn main() -> u8 {
  // If cli printed the help and couldn't write it, the exit code would be 101.
  options = cli.read<Options>("hold-ladder", prints_help: false) catch e {
    if e.reason != :help { return cli.report(e) }
    print(e.help.map(line => "{line}\n").join("")) catch failure { return failure.report() }
    return 0
  }

  run(options) catch failure { return failure.report() }
  0
}
