// Days when --closed names crossings or groups.
import server/scenarios { CommandResult, run_command, write_file }
import ../main { expected, refusal, with_tool }

const rhine = """
  junction 10 Driel
  junction 11 Heteren
  junction 12 Elden
  junction 13 Huissen
  junction 20 Oosterbeek
  junction 11 Renkum
  junction 22 Arnhem
  link 10 Driel <-> 20 Oosterbeek: 200 m, ferry Drielse Veer
  link 11 Heteren <-> 11 Renkum: 250 m, ferry Veerpont
  link 10 Driel <-> 11 Heteren: 2000 m
  link 20 Oosterbeek <-> 11 Renkum: 2100 m
  link 10 Driel <-> 12 Elden: 4000 m
  link 12 Elden <-> 22 Arnhem: 600 m, bridge Rijnbrug
  link 22 Arnhem <-> 20 Oosterbeek: 4300 m
  link 12 Elden <-> 13 Huissen: 3000 m
  link 13 Huissen <-> 22 Arnhem: 900 m, bridge Spoorbrug
  """

const high_water = "group High water: Drielse Veer, Veerpont"
const ann_over_the_rhine = "rider Ann\nhome 10 Driel\nwork 20 Oosterbeek"

test "with a group closed, the rides and their detours take none of its ferries" with scenarios {
  with_tool(() => {
    write_file("map", "{rhine}\n{high_water}")
    write_file("riders", ann_over_the_rhine)
    expect run_command("map riders --closed 'High water'")
      == CommandResult { stdout: expected("closed/high_water") }
  })
}

test "without --closed, a group changes nothing" with scenarios {
  with_tool(() => {
    write_file("map", "{rhine}\n{each(high_water, "")}")
    write_file("riders", ann_over_the_rhine)
    expect run_command("map riders") == CommandResult { stdout: expected("closed/everyday") }
  })
}

test "a ride that's the same as usual still says what's closed, and its detours avoid it"
    with scenarios {
  with_tool(() => {
    write_file(
      "map",
      "group High  water: drielse   VEER, Veerpont, veerpont\ngroup Storm: Veerpont\n{rhine}",
    )
    write_file("riders", "rider Ann\nhome 10\nwork 20\nrider Liesbeth\nhome 10\nwork 20")
    expect run_command(
      "map riders --closed rijnbrug --closed STORM --rider Liesbeth --closed RIJNBRUG"
    ) == CommandResult { stdout: expected("closed/two_names") }
  })
}

test "a ride names the stop that it skips, and its detour only names a further one" with scenarios {
  with_tool(() => {
    write_file(
      "map",
      """
        junction 1 Aalst
        junction 2 Beek
        junction 3 Eiland
        junction 4 Polder
        junction 5 Cuijk
        link 1 Aalst <-> 2 Beek: 1000 m
        link 2 Beek <-> 3 Eiland: 150 m, ferry Pont
        link 2 Beek <-> 4 Polder: 400 m, bridge Klapbrug
        link 2 Beek <-> 5 Cuijk: 2000 m
        """,
    )
    write_file(
      "riders",
      "rider Bo\nhome 1 Aalst\nstop 3 Eiland\nstop 3 Eiland\nstop-to-work 4 Polder\nwork 5 Cuijk",
    )
    expect run_command("map riders --closed Pont") == CommandResult {
      stdout: expected("closed/island"),
      stderr: "strips: warning: Bo's ride to work has no detour from 4 Polder if bridge Klapbrug is closed\n",
    }
  })
}

test "a ride can pass a stop that it says it skips" with scenarios {
  with_tool(() => {
    write_file(
      "map",
      """
        junction 1 Aalst
        junction 2 Beek
        junction 3 Cuijk
        junction 4 Driel
        link 1 Aalst <-> 3 Cuijk: 400 m
        link 3 Cuijk -> 2 Beek: 300 m
        link 2 Beek <-> 4 Driel: 500 m
        link 2 Beek -> 3 Cuijk: 100 m, ferry Pont
        """,
    )
    write_file(
      "riders",
      "rider Eva\n  home 1 Aalst\n  stop-to-work 2 Beek\n  stop-to-work 3 Cuijk\n  work 4 Driel\n",
    )
    expect run_command("map riders --closed Pont") == CommandResult {
      stdout: expected("closed/passed_stop"),
      stderr: "strips: warning: the closures leave no way for Eva's ride home\n",
    }
  })
}

test "a ride that the closures cut off gets a warning, and the others are printed" with scenarios {
  with_tool(() => {
    write_file(
      "map",
      """
        junction 1 Aalst
        junction 2 Beek
        junction 3 Eiland
        link 1 Aalst <-> 2 Beek: 300 m, ferry Pont
        link 1 Aalst -> 2 Beek: 2500 m
        link 2 Beek <-> 3 Eiland: 150 m, ferry Veer
        group Ice: Pont, Veer
        """,
    )
    write_file(
      "riders",
      "rider Cas\nhome 3 Eiland\nwork 1 Aalst\nrider Dirk\nhome 1 Aalst\nwork 2 Beek",
    )
    result = run_command("map riders --closed Ice")
    expect result.exit_code == 0 and result.stdout == expected("closed/no_ride")
    expect result.stderr.lines() == [
      "strips: warning: the closures leave no way for Cas's ride to work",
      "strips: warning: the closures leave no way for Cas's ride home",
      "strips: warning: the closures leave no way for Dirk's ride home",
    ]
  })
}

test "a stop that's impossible with nothing closed is still a mistake" with scenarios {
  with_tool(() => {
    write_file(
      "map",
      """
        junction 1 Aalst
        junction 2 Beek
        junction 3 Eiland
        link 1 Aalst <-> 2 Beek: 300 m, ferry Pont
        link 1 Aalst <-> 2 Beek: 2500 m
        link 2 Beek -> 3 Eiland: 150 m
        """,
    )
    write_file("riders", "rider Eva\nhome 1 Aalst\nstop 3 Eiland\nwork 2 Beek")
    expect run_command("map riders --closed Pont")
      == refusal(1, "Eva's ride to work has no way from 3 Eiland to 2 Beek")
  })
}

test "an unknown name is a wrong command after --closed, and a mistake in a group" with scenarios {
  with_tool(() => {
    write_file("map", "{rhine}\n{high_water}")
    write_file("riders", ann_over_the_rhine)
    expect run_command("map riders --closed 'High water' --closed Drielse-Veer")
      == refusal(2, "the map has no crossing or group named Drielse-Veer")

    write_file("map", "{rhine}\ngroup High water: Drielse Veer, Veerpond")
    expect run_command("map riders")
      == refusal(1, "map:17: the map has no crossing named 'Veerpond'")
  })
}
