// Detours on an ordinary day, and the warning for a crossing that has none.
import server/scenarios { run_command, write_file }
import ../main { with_tool }

test "a crossing with no detour is a warning" with scenarios {
  with_tool(() => {
    write_file("map", "junction 1 A\njunction 2 B\nlink 1 -> 2: 5 m, ferry Pont\nlink 2 -> 1: 5 m")
    write_file("riders", "rider Ann\nhome 1\nwork 2")
    result = run_command("map riders")
    expect result.exit_code == 0 and result.stdout.contains("! No detour if")
    expect result.stderr
      == "strips: warning: Ann's ride to work has no detour from 1 A if ferry Pont is closed\n"
  })
}

test "each ride warns of its own crossings, and not of one that has a detour" with scenarios {
  with_tool(() => {
    write_file(
      "map",
      """
        junction 1 A
        junction 2 B
        junction 3 C
        link 1 -> 2: 5 m, ferry Pont
        link 2 -> 1: 5 m, bridge Brug
        link 2 <-> 3: 5 m, ferry Veer
        link 2 <-> 3: 9 m
        """,
    )
    write_file("riders", "rider Ann\nhome 1\nwork 3")
    expect run_command("map riders").stderr.lines() == [
      "strips: warning: Ann's ride to work has no detour from 1 A if ferry Pont is closed",
      "strips: warning: Ann's ride home has no detour from 2 B if bridge Brug is closed",
    ]
  })
}

test "a warning about the ferry off an island doesn't deny the detour before it" with scenarios {
  with_tool(() => {
    write_file(
      "map",
      """
        junction 1 A
        junction 2 B
        junction 3 Eiland
        link 1 <-> 2: 500 m
        link 1 <-> 3: 300 m, ferry Pont
        """,
    )
    write_file("riders", "rider Ann\nhome 1\nstop-to-work 3\nwork 2")
    result = run_command("map riders --width 80")
    expect result.stdout.contains("Pont closed? Take detour A")
    expect result.stderr
      == "strips: warning: Ann's ride to work has no detour from 3 Eiland if ferry Pont is closed\n"
  })
}
