// Where a ladder starts: from a torque, without the tuck, or from a named pose.
import server/scenarios { run_command }
import ../main { prints_table, with_tool, write_member }
import ../samples { member_with_hard_tuck, member_with_least_hip }

test "a start that two styles share is the one that needs no change of style" with scenarios {
  with_tool(() => {
    expect run_command("me.json --legs together,one-leg --from 242 --table")
      == prints_table("shared_start")
  })
}

test "a tuck that only holds with bands can start a ladder from a torque" with scenarios {
  with_tool(() => {
    options = "--hold back-lever --anchor-ahead 30 --from 0 --max-bands 3 --step 30 --angle-step 45"
    expect run_command("me.json --bands crew.json {options} --table")
      == prints_table("tuck_only_with_bands")
  })
}

test "without the tuck, a ladder starts at the easiest style's tightest shape" with scenarios {
  with_tool(() => {
    expect run_command("me.json --legs half-lay,one-leg --hold back-lever --table")
      == prints_table("start_without_tuck")
  })
}

test "a tuck that's no easier than the goal gives way to a half-lay" with scenarios {
  with_tool(() => {
    write_member(member_with_hard_tuck())
    expect run_command("me.json --legs half-lay --table") == prints_table("hard_tuck")
  })
}

test "a ladder starts from a named pose that's between two rungs" with scenarios {
  with_tool(() => {
    expect run_command("me.json --from-pose together:80 --table")
      == prints_table("named_between_rungs")
  })
}

test "the rungs above a named pose use bands, but not in its shape" with scenarios {
  with_tool(() => {
    expect run_command("me.json --bands crew.json --from-pose together:97 --table")
      == prints_table("named_with_bands")
  })
}

test "a named pose is rung 1, though another with its torque needs no change of style"
    with scenarios {
  with_tool(() => {
    expect run_command("me.json --legs together,one-leg --from-pose together:60 --table")
      == prints_table("named_shared_torque")
  })
}

test "the heading still says that the tuck is left out when a pose is named" with scenarios {
  with_tool(() => {
    options = "--legs together,one-leg --hold back-lever --from-pose one-leg:100 --table"
    expect run_command("me.json {options}") == prints_table("named_without_tuck")
  })
}

test "a named straddle's spread needn't be a multiple of the angle step" with scenarios {
  with_tool(() => {
    options = "--legs half-lay,straddle --hold planche --from-pose straddle:48 --table"
    expect run_command("me.json --bands crew.json {options}") == prints_table("named_straddle")
  })
}

test "a named half-lay's angle is its knees'" with scenarios {
  with_tool(() => {
    expect run_command("me.json --legs half-lay --from-pose half-lay:110 --angle-step 30 --table")
      == prints_table("named_half_lay")
  })
}

test "naming the goal gives one rung, though its style isn't listed" with scenarios {
  with_tool(() => {
    write_member(member_with_least_hip(20))
    expect run_command("me.json --bands crew.json --legs one-leg --from-pose together:20 --table")
      == prints_table("named_goal")
  })
}
