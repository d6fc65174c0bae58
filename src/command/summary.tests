// The line below the ladder.
import server/scenarios { run_command }
import ../main { prints_table, with_tool, write_bands }
import ../model/cases { Style, Styles }
import ../samples { one_band }

test "the summary counts the rungs and the gaps" with scenarios {
  with_tool(() => {
    for (options, summary) in [
      ("--from 999", "\n1 rung, no gaps.\n"),
      ("--angle-step 90", "\n3 rungs, 2 gaps above 10.0 N·m."),
    ] {
      expect run_command("me.json {options}").stdout.contains(summary)
    }
  })
}

test "at the finest angle step, the summary suggests more styles" with scenarios {
  with_tool(() => {
    expect run_command("me.json --legs straddle --angle-step 1 --step 20 --table")
      == prints_table("advice_styles")
  })
}

test "at the finest angle step and in every style, it only suggests more bands" with scenarios {
  with_tool(() => {
    write_bands(one_band("purple", [(35.0, 0.0), (50.0, 14.0), (80.0, 27.0), (110.0, 37.0)]))
    options = "--legs together,one-leg,half-lay,straddle --loop ankles --angle-step 1 --step 20"
    expect run_command("me.json --bands crew.json {options} --from 100 --table")
      == prints_table("advice_bands")
  })
}

// The list always has a repeat, so that its length doesn't say if a style is missing.
test "the summary's advice can always be followed" (legs: Styles) with scenarios {
  with_tool(() => {
    for styles in [legs + [legs[0]], legs + Style.all] {
      options = "me.json --legs {styles.map(style => style.option).join(",")} --step 0.1 --table"
      can_add_style = Set.of(styles).size < 4
      for angle_step in [1, 2, 180] {
        can_go_finer = run_command("{options} --angle-step {angle_step - 1}").exit_code == 0
        advice = if can_go_finer {
          "A smaller --angle-step or more bands"
        } else if can_add_style {
          "More bands or more styles in --legs"
        } else {
          "More bands"
        }

        expect run_command("{options} --angle-step {angle_step}").stdout
          .ends_with(" N·m. {advice} may help.\n")
      }
    }
  })
}
