// Detours on an ordinary day, and the warning for a crossing that has none.
import server/scenarios { CommandResult, run_command, write_file }
import ../main { expected, with_tool }

test "a detour turns off at the fork, and each direction breaks its tie by the map's order"
    with scenarios {
  with_tool(() => {
    write_file(
      "map",
      """
        junction 07 Dorp
        junction 20 Viersprong
        junction 21 Veerstoep
        junction 22 Overkant
        junction 20 Molen
        junction 31 Dijk
        junction 32 Kade
        junction 40 Stad
        link 7 Dorp <-> 20 Viersprong: 800 m
        link 20 Viersprong <-> 21 Veerstoep: 300 m
        link 21 Veerstoep <-> 22 Overkant: 150 m, ferry Pont
        link 22 Overkant <-> 20 Molen: 400 m
        link 20 Molen <-> 40 Stad: 900 m
        link 20 Viersprong <-> 32 Kade: 1200 m
        link 20 Viersprong <-> 31 Dijk: 1000 m
        link 31 Dijk <-> 20 Molen: 1500 m
        link 32 Kade <-> 20 Molen: 1300 m
        """,
    )
    write_file("riders", "rider Ann\n  home 7 Dorp\n  work 40 Stad\n")
    expect run_command("map riders") == CommandResult { stdout: expected("detours/fork") }
  })
}

test "a detour that only leaves out an island has one junction, and is shorter" with scenarios {
  with_tool(() => {
    write_file(
      "map",
      """
        junction 1 Aalst
        junction 2 Beek
        junction 3 Eiland
        junction 4 Polder
        link 1 Aalst <-> 2 Beek: 1000 m
        link 2 Beek <-> 3 Eiland: 150 m, ferry Pont
        link 2 Beek <-> 4 Polder: 2000 m
        """,
    )
    write_file("riders", "rider Bo\n  home 1 Aalst\n  stop-to-work 3 Eiland\n  work 4 Polder\n")
    expect run_command("map riders") == CommandResult {
      stdout: expected("detours/island"),
      stderr: "strips: warning: Bo's ride to work has no detour from 3 Eiland if ferry Pont is closed\n",
    }
  })
}

test "a bridge of two spans has one detour, and one junction can have two alerts" with scenarios {
  with_tool(() => {
    write_file(
      "map",
      """
        junction 1 Zuid
        junction 2 Pijler
        junction 3 Eiland
        junction 4 Noord
        link 1 Zuid -> 2 Pijler: 200 m, bridge Brug
        link 2 Pijler -> 3 Eiland: 200 m, bridge Brug
        link 3 Eiland -> 4 Noord: 100 m, ferry Veer
        link 1 Zuid <-> 4 Noord: 3000 m
        """,
    )
    write_file("riders", "rider Cas\n  home 1 Zuid\n  work 4 Noord\n")
    expect run_command("map riders") == CommandResult { stdout: expected("detours/two_alerts") }
  })
}

test "a crossing with no detour is a warning" with scenarios {
  with_tool(() => {
    write_file("map", "junction 1 A\njunction 2 B\nlink 1 -> 2: 5 m, ferry Pont\nlink 2 -> 1: 5 m")
    write_file("riders", "rider Ann\nhome 1\nwork 2")
    result = run_command("map riders")
    expect result.exit_code == 0 and result.stdout.contains("! No detour if")
    expect result.stderr
      == "strips: warning: Ann's ride to work has no detour from 1 A if ferry Pont is closed\n"
  })
}

test "each ride warns of its own crossings, and not of one that has a detour" with scenarios {
  with_tool(() => {
    write_file(
      "map",
      """
        junction 1 A
        junction 2 B
        junction 3 C
        link 1 -> 2: 5 m, ferry Pont
        link 2 -> 1: 5 m, bridge Brug
        link 2 <-> 3: 5 m, ferry Veer
        link 2 <-> 3: 9 m
        """,
    )
    write_file("riders", "rider Ann\nhome 1\nwork 3")
    expect run_command("map riders").stderr.lines() == [
      "strips: warning: Ann's ride to work has no detour from 1 A if ferry Pont is closed",
      "strips: warning: Ann's ride home has no detour from 2 B if bridge Brug is closed",
    ]
  })
}

test "a warning about the ferry off an island doesn't deny the detour before it" with scenarios {
  with_tool(() => {
    write_file(
      "map",
      """
        junction 1 A
        junction 2 B
        junction 3 Eiland
        link 1 <-> 2: 500 m
        link 1 <-> 3: 300 m, ferry Pont
        """,
    )
    write_file("riders", "rider Ann\nhome 1\nstop-to-work 3\nwork 2")
    result = run_command("map riders --width 80")
    expect result.stdout.contains("Pont closed? Take detour A")
    expect result.stderr
      == "strips: warning: Ann's ride to work has no detour from 3 Eiland if ferry Pont is closed\n"
  })
}
