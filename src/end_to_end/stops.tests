// Where a rider can list their stops.
import server/scenarios { CommandResult, run_command, write_file }
import ../main { expected, refusal, with_tool }

const road = """
  junction 1 Zuid
  junction 2 Noord
  junction 3 Eiland
  junction 4 Polder
  link 1 <-> 2: 100 m
  link 2 <-> 3: 100 m
  link 3 <-> 4: 100 m
  """

test "stops for the ride home below 'work' are refused, and not taken backward" with scenarios {
  with_tool(() => {
    write_file("map", road)
    write_file("riders", "rider Bo\n  home 1\n  work 4\n  stop-to-home 3\n  stop-to-home 2\n")
    expect run_command("map riders") == refusal(
      1,
      "riders:4: Bo's stops go above 'work', in order from home to work, "
        + "and the ride home takes them last first",
    )
  })
}

test "a lone stop for the ride home can be below 'work', and so can other stops" with scenarios {
  with_tool(() => {
    write_file("map", road)
    write_file(
      "riders",
      """
        rider Ann
          home 1
          stop-to-home 2
          stop-to-home 3
          work 4
        rider Bo
          home 1
          stop-to-work 2
          work 4
          stop-to-home 3
        rider Cas
          home 1
          work 4
          stop 2
          stop 3
        """,
    )
    expect run_command("map riders") == CommandResult { stdout: expected("stops/below_work") }
  })
}
