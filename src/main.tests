// These tests run the real main on a simulated machine.
import tasks
import server/scenarios { CommandResult, run_command, start_command, write_file }
import ./helpers { captions_in }

const example_map: [u8] = embed "../example/map.txt"
const example_riders: [u8] = embed "../example/riders.txt"
const expected_outputs = embed "../test/expected/"

// The strips in a file of test/expected, which has a folder for each subject.
fn expected(name: Str) -> Text {
  (_, bytes) = expected_outputs.first_where(file => file.0 == "{name}.txt")
    else panic("test/expected has no {name}.txt")
  bytes.utf8_lossy()
}

fn with_tool(scene: fn()) {
  scenarios.run(
    main,
    autostart: false,
    files: [("map", example_map), ("riders", example_riders)],
    scene,
  )
}

fn refusal(exit_code: u8, message: Str) -> CommandResult {
  CommandResult { exit_code, stderr: "strips: {message}\n" }
}

test "prints a rider's strips" with scenarios {
  with_tool(() => {
    expect run_command("map riders --rider anneke")
      == CommandResult { stdout: expected("main/anneke") }
  })
}

test "prints every rider's unless some are chosen" with scenarios {
  with_tool(() => {
    everyone = run_command("map riders")
    expect everyone.stdout
      == "{expected("main/anneke")}\n{run_command("map riders --rider Bram").stdout}"
    expect run_command("map riders --rider Bram --rider Anneke") == everyone
  })
}

test "a crossing with no detour is a warning" with scenarios {
  with_tool(() => {
    write_file("map", "junction 1 A\njunction 2 B\nlink 1 -> 2: 5 m, ferry Pont\nlink 2 -> 1: 5 m")
    write_file("riders", "rider Ann\nhome 1\nwork 2")
    result = run_command("map riders")
    expect result.exit_code == 0 and result.stdout.contains("! No detour if")
    expect result.stderr
      == "strips: warning: Ann's ride to work has no detour from 1 A if ferry Pont is closed\n"
  })
}

test "each ride warns of its own crossings, and not of one that has a detour" with scenarios {
  with_tool(() => {
    write_file(
      "map",
      """
        junction 1 A
        junction 2 B
        junction 3 C
        link 1 -> 2: 5 m, ferry Pont
        link 2 -> 1: 5 m, bridge Brug
        link 2 <-> 3: 5 m, ferry Veer
        link 2 <-> 3: 9 m
        """,
    )
    write_file("riders", "rider Ann\nhome 1\nwork 3")
    expect run_command("map riders").stderr.lines() == [
      "strips: warning: Ann's ride to work has no detour from 1 A if ferry Pont is closed",
      "strips: warning: Ann's ride home has no detour from 2 B if bridge Brug is closed",
    ]
  })
}

test "a warning about the ferry off an island doesn't deny the detour before it" with scenarios {
  with_tool(() => {
    write_file(
      "map",
      """
        junction 1 A
        junction 2 B
        junction 3 Eiland
        link 1 <-> 2: 500 m
        link 1 <-> 3: 300 m, ferry Pont
        """,
    )
    write_file("riders", "rider Ann\nhome 1\nstop-to-work 3\nwork 2")
    result = run_command("map riders --width 80")
    expect result.stdout.contains("Pont closed? Take detour A")
    expect result.stderr
      == "strips: warning: Ann's ride to work has no detour from 3 Eiland if ferry Pont is closed\n"
  })
}

test "nothing is written if a rider can't get home" with scenarios {
  with_tool(() => {
    write_file("map", "junction 1 A\njunction 2 B\nlink 1 -> 2: 5 m")
    write_file("riders", "rider Bo\nhome 1\nwork 1\nrider Ann\nhome 1\nwork 2")
    expect run_command("map riders") == refusal(1, "Ann's ride home has no way from 2 B to 1 A")
  })
}

test "a mistake is reported with its file and line" with scenarios {
  with_tool(() => {
    write_file("empty", "# nobody yet")
    write_file("vague", "rider Ann\nhome 12")
    expect run_command("riders map")
      == refusal(1, "riders:1: expected 'junction', 'link' or 'group', but found 'rider'")
    expect run_command("map vague") == refusal(
      1,
      "vague:2: several junctions are numbered 12, so write one of: 12 Hembrug, 12 Oostzaan",
    )
    expect run_command("map empty") == refusal(1, "empty: there are no riders")
  })
}

test "a wrong command line" with scenarios {
  with_tool(() => {
    expect run_command("map x") == refusal(2, "x: no such file or folder")
    expect run_command("map riders --rider Cas") == refusal(2, "there's no rider named Cas")
    for arguments in ["map", "map riders --width 31", "map riders --panel-length 241"] {
      expect run_command(arguments).exit_code == 2
    }

    expect run_command("--help").stdout.contains("usage")
  })
}

test "a reader that goes away ends the tool with 141" with scenarios {
  with_tool(() => {
    process = start_command("map riders")
    process.close_output()
    expect process.wait_for_exit(1m) == 141
  })
}

// Changes one byte of the example, or truncates it there.
test "damaged input doesn't crash or hang the program" (
  in_map: Bool,
  position: u16,
  new_byte: u8?,
) {
  var map = copy example_map, commutes = copy example_riders
  edit input = if in_map { map } else { commutes }
  index = Int(position) % input.size
  if new_byte is some(byte) { input[index] = byte } else { input.truncate(index) }
  _ = tasks.isolated(
    limits: tasks.Limits { cpu: :total(1s), memory: 1 << 28 },
    () => output_size(map.utf8_lossy(), commutes.utf8_lossy()),
  )
}

fn output_size(map: Str, commutes: Str) -> Int {
  {
    network = map_file.read(map)
    strips = riders.read(commutes, network).flat_map(rider => commute.plan(network, rider).strips)
    text_strips.draw(strips, Format {}).size
  } catch _ {
    0
  }
}

test "--html saves a page, but never over an input or after a mistake" with scenarios {
  with_tool(() => {
    expect run_command("map riders --html page") == CommandResult {}
    page = scenarios.read_file("page") else ""
    expect page.starts_with("<!doctype html>") and page.contains("Take detour A")

    expect run_command("map riders --html ./map") == refusal(2, "--html would overwrite map")
    expect run_command("map riders --html riders") == refusal(2, "--html would overwrite riders")
    expect run_command("map map --html page").exit_code == 1
    expect scenarios.read_file("page") == page
    expect run_command("map riders --html nowhere/page")
      == refusal(3, "couldn't write the strips: nowhere/page: no such file or folder")
  })
}

// The quickest way around the first crossing is over the second.
fn two_crossings(first: Str, second: Str, last_link: Str = "1 <-> 2: 9000 m") -> Text {
  """
    junction 1 Dijk
    junction 2 Veerhuis
    junction 3 Molen
    link 1 <-> 2: 300 m, {first}
    link 1 <-> 3: 350 m, {second}
    link 3 <-> 2: 400 m
    link {last_link}
    """
}

test "a map that spells a crossing in two ways is refused" with scenarios {
  advice = "so spell them the same, or rename one if they're different crossings"
  with_tool(() => {
    write_file("map", two_crossings("ferry 't Schouw", "ferry ’t Schouw"))
    write_file("riders", "rider Ann\nhome 1\nwork 2")
    expect run_command("map riders")
      == refusal(1, "map:5: ferry ’t Schouw is too like ferry 't Schouw, {advice}")

    // It makes no difference that one is a bridge, or that nobody rides there.
    write_file("map", two_crossings("ferry Mariënwaard-Zuid", "bridge marienwaard zuid"))
    write_file("riders", "rider Ann\nhome {each(1, 3)}\nwork 2")
    expect run_command("map riders")
      == refusal(1, "map:5: bridge marienwaard zuid is too like ferry Mariënwaard-Zuid, {advice}")
  })
}

test "a detour avoids PONT 1 along with Pont 1, but can take Pont 2" with scenarios {
  with_tool(() => {
    write_file(
      "map",
      two_crossings("ferry Pont 1", "ferry PONT   1", "1 <-> 3: 900 m, ferry Pont 2"),
    )
    write_file("riders", "rider Ann\nhome 1\nwork 2")
    result = run_command("map riders")
    expect result.exit_code == 0 and result.stderr == ""
    marks = result.stdout.lines().filter(line => line.has('~'))
    expect marks.map(line => line.trim_chars(ascii_set("|~ ")))
      == ["ferry Pont 1", "ferry Pont 2", "ferry Pont 1", "ferry Pont 2"]
  })
}

// A one-way road through the junctions, with a long link from the last back to the first.
fn ring(junctions: Int) -> Text {
  var map = "junction 1 Plek\nlink {junctions} -> 1: 9000 m\n"
  for to in 2..=junctions {
    map.add("junction {to} Plek\nlink {to - 1} -> {to}: 500 m\n")
  }

  map
}

fn captions(arguments: Str) -> List<Text> {
  result = run_command("map riders {arguments}".trim())
  expect result.exit_code == 0 and result.stderr == ""
  captions_in(result.stdout)
}

test "riders whose names begin alike get their numbers in their captions" with scenarios {
  with_tool(() => {
    write_file("map", two_crossings("ferry Pont", "ferry Pont"))
    write_file("riders", "rider Annelies\nhome 1\nwork 2\nrider Annemarie\nhome 1\nwork 2")
    expect captions("") == [
      "Annelies work 1/1",
      "Annelies A 1/1",
      "Annelies home 1/1",
      "Annelies B 1/1",
      "#2 Anne… work 1/1",
      "Annemarie A 1/1",
      "#2 Anne… home 1/1",
      "Annemarie B 1/1",
    ]
  })
}

test "a rider's number is their position in the file, whoever is chosen" with scenarios {
  jans = "rider Jan van der Berg\nhome 1\nwork 3\nrider Jan van Dijk\nhome 3\nwork 1"
  with_tool(() => {
    write_file("map", ring(3))
    write_file("riders", jans)
    expect captions("--panel-length 40") == [
      "#1 Jan … work 1/2",
      "#1 Jan … work 2/2",
      "#1 Jan … home 1/2",
      "#1 Jan … home 2/2",
      "#2 Jan … work 1/2",
      "#2 Jan … work 2/2",
      "#2 Jan … home 1/2",
      "#2 Jan … home 2/2",
    ]

    write_file("riders", "rider Ann\nhome 1\nwork 2\n{jans}")
    expect captions("--rider 'Jan van Dijk' --width 32") == ["#3 Ja… work 1/1", "#3 Ja… home 1/1"]
  })
}

test "a name gets the room that's left in each caption, or is left out" with scenarios {
  marijke = "rider Marijke\nhome 1\nwork 36"
  with_tool(() => {
    write_file("map", ring(36))
    write_file("riders", marijke)
    expect captions("--panel-length 40")
      == List.filled_by(9, at => "#1 Mar… work {at + 1}/10")
        + ["#1 Ma… work 10/10", "Marijke home 1/2", "Marijke home 2/2"]

    write_file(
      "riders",
      List.filled_by(9, at => "rider R{at}\nhome 1\nwork 2\n").join("") + marijke,
    )
    expect captions("--rider Marijke --width 32 --panel-length 40")
      == List.filled_by(10, at => "#10 work {at + 1}/10") + ["#10 M… home 1/2", "#10 M… home 2/2"]
  })
}

const rhine = """
  junction 10 Driel
  junction 11 Heteren
  junction 12 Elden
  junction 13 Huissen
  junction 20 Oosterbeek
  junction 11 Renkum
  junction 22 Arnhem
  link 10 Driel <-> 20 Oosterbeek: 200 m, ferry Drielse Veer
  link 11 Heteren <-> 11 Renkum: 250 m, ferry Veerpont
  link 10 Driel <-> 11 Heteren: 2000 m
  link 20 Oosterbeek <-> 11 Renkum: 2100 m
  link 10 Driel <-> 12 Elden: 4000 m
  link 12 Elden <-> 22 Arnhem: 600 m, bridge Rijnbrug
  link 22 Arnhem <-> 20 Oosterbeek: 4300 m
  link 12 Elden <-> 13 Huissen: 3000 m
  link 13 Huissen <-> 22 Arnhem: 900 m, bridge Spoorbrug
  """

const high_water = "group High water: Drielse Veer, Veerpont"
const ann_over_the_rhine = "rider Ann\nhome 10 Driel\nwork 20 Oosterbeek"

test "with a group closed, the rides and their detours take none of its ferries" with scenarios {
  with_tool(() => {
    write_file("map", "{rhine}\n{high_water}")
    write_file("riders", ann_over_the_rhine)
    expect run_command("map riders --closed 'High water'")
      == CommandResult { stdout: expected("closed/high_water") }
  })
}

test "without --closed, a group changes nothing" with scenarios {
  with_tool(() => {
    write_file("map", "{rhine}\n{each(high_water, "")}")
    write_file("riders", ann_over_the_rhine)
    expect run_command("map riders") == CommandResult { stdout: expected("closed/everyday") }
  })
}

test "a ride that's the same as usual still says what's closed, and its detours avoid it"
    with scenarios {
  with_tool(() => {
    write_file(
      "map",
      "group High  water: drielse   VEER, Veerpont, veerpont\ngroup Storm: Veerpont\n{rhine}",
    )
    write_file("riders", "rider Ann\nhome 10\nwork 20\nrider Liesbeth\nhome 10\nwork 20")
    expect run_command(
      "map riders --closed rijnbrug --closed STORM --rider Liesbeth --closed RIJNBRUG"
    ) == CommandResult { stdout: expected("closed/two_names") }
  })
}

test "a ride names the stop that it skips, and its detour only names a further one" with scenarios {
  with_tool(() => {
    write_file(
      "map",
      """
        junction 1 Aalst
        junction 2 Beek
        junction 3 Eiland
        junction 4 Polder
        junction 5 Cuijk
        link 1 Aalst <-> 2 Beek: 1000 m
        link 2 Beek <-> 3 Eiland: 150 m, ferry Pont
        link 2 Beek <-> 4 Polder: 400 m, bridge Klapbrug
        link 2 Beek <-> 5 Cuijk: 2000 m
        """,
    )
    write_file(
      "riders",
      "rider Bo\nhome 1 Aalst\nstop 3 Eiland\nstop 3 Eiland\nstop-to-work 4 Polder\nwork 5 Cuijk",
    )
    expect run_command("map riders --closed Pont") == CommandResult {
      stdout: expected("closed/island"),
      stderr: "strips: warning: Bo's ride to work has no detour from 4 Polder if bridge Klapbrug is closed\n",
    }
  })
}

test "a ride that the closures cut off gets a warning, and the others are printed" with scenarios {
  with_tool(() => {
    write_file(
      "map",
      """
        junction 1 Aalst
        junction 2 Beek
        junction 3 Eiland
        link 1 Aalst <-> 2 Beek: 300 m, ferry Pont
        link 1 Aalst -> 2 Beek: 2500 m
        link 2 Beek <-> 3 Eiland: 150 m, ferry Veer
        group Ice: Pont, Veer
        """,
    )
    write_file(
      "riders",
      "rider Cas\nhome 3 Eiland\nwork 1 Aalst\nrider Dirk\nhome 1 Aalst\nwork 2 Beek",
    )
    result = run_command("map riders --closed Ice")
    expect result.exit_code == 0 and result.stdout == expected("closed/no_ride")
    expect result.stderr.lines() == [
      "strips: warning: the closures leave no way for Cas's ride to work",
      "strips: warning: the closures leave no way for Cas's ride home",
      "strips: warning: the closures leave no way for Dirk's ride home",
    ]
  })
}

test "a stop that's impossible with nothing closed is still a mistake" with scenarios {
  with_tool(() => {
    write_file(
      "map",
      """
        junction 1 Aalst
        junction 2 Beek
        junction 3 Eiland
        link 1 Aalst <-> 2 Beek: 300 m, ferry Pont
        link 1 Aalst <-> 2 Beek: 2500 m
        link 2 Beek -> 3 Eiland: 150 m
        """,
    )
    write_file("riders", "rider Eva\nhome 1 Aalst\nstop 3 Eiland\nwork 2 Beek")
    expect run_command("map riders --closed Pont")
      == refusal(1, "Eva's ride to work has no way from 3 Eiland to 2 Beek")
  })
}

test "an unknown name is a wrong command after --closed, and a mistake in a group" with scenarios {
  with_tool(() => {
    write_file("map", "{rhine}\n{high_water}")
    write_file("riders", ann_over_the_rhine)
    expect run_command("map riders --closed 'High water' --closed Drielse-Veer")
      == refusal(2, "the map has no crossing or group named Drielse-Veer")

    write_file("map", "{rhine}\ngroup High water: Drielse Veer, Veerpond")
    expect run_command("map riders")
      == refusal(1, "map:17: the map has no crossing named 'Veerpond'")
  })
}

const polder = """
  junction 1 Aalst
  junction 2 Beek
  junction 3 Eiland
  junction 4 Polder
  link 1 Aalst <-> 2 Beek: 400 m, ferry Pont
  link 1 Aalst <-> 4 Polder: 1500 m
  link 4 Polder <-> 2 Beek: 1700 m
  link 2 Beek <-> 3 Eiland: 250 m, ferry Veer
  """

test "a short name is for the captions, and not for the titles or --rider" with scenarios {
  with_tool(() => {
    write_file("map", polder)
    write_file("riders", "rider Jan van der Berg\nshort Jan\nhome 1 Aalst\nwork 2 Beek")
    expect run_command("map riders") == CommandResult { stdout: expected("short_names/jan") }
    expect run_command("map riders --rider Jan") == refusal(2, "there's no rider named Jan")
  })
}

test "a short name is printed as written, with one space between words" with scenarios {
  with_tool(() => {
    write_file("map", polder)
    write_file(
      "riders",
      "rider Annemarie de Wit\nhome 1 Aalst\nwork 4 Polder\n"
        + "rider Pieter Jan Bakker\nhome 4 Polder\nwork 2 Beek\nshort   piet   B  # as on his bell",
    )
    expect run_command("map riders") == CommandResult { stdout: expected("short_names/two_words") }
  })
}

test "warnings keep the full name, with or without --closed" with scenarios {
  with_tool(() => {
    write_file("map", polder)
    write_file(
      "riders",
      "rider Annemarie de Wit\nshort Mieke\nhome 1 Aalst\nwork 4 Polder\n"
        + "rider Elisabeth Smit\nshort Liesbeth\nhome 3 Eiland\nwork 4 Polder",
    )
    chosen = run_command("map riders --rider 'elisabeth smit'")
    expect chosen.exit_code == 0 and chosen.stdout == expected("short_names/chosen")
    expect chosen.stderr.lines() == [
      "strips: warning: Elisabeth Smit's ride to work has no detour from 3 Eiland if ferry Veer is closed",
      "strips: warning: Elisabeth Smit's ride home has no detour from 2 Beek if ferry Veer is closed",
    ]

    closed = run_command("map riders --closed Veer")
    expect closed.exit_code == 0 and closed.stdout == expected("short_names/closed")
    expect closed.stderr.lines() == [
      "strips: warning: the closures leave no way for Elisabeth Smit's ride to work",
      "strips: warning: the closures leave no way for Elisabeth Smit's ride home",
    ]
  })
}

test "a short name that doesn't fit is shortened, even if the full name would fit" with scenarios {
  with_tool(() => {
    write_file("map", polder)
    write_file("riders", "rider Bo\nshort Boudewijn\nhome 1 Aalst\nwork 2 Beek")
    expect run_command("map riders") == CommandResult { stdout: expected("short_names/too_long") }
  })
}

test "a second or empty 'short' line is a mistake, and errors keep the full name" with scenarios {
  jan = "rider Jan van der Berg\nshort Jan\nhome 1\nwork 2"
  with_tool(() => {
    write_file("map", polder)
    write_file("riders", "{jan}\nshort Jantje")
    expect run_command("map riders")
      == refusal(1, "riders:5: Jan van der Berg already has a 'short' line")

    write_file("riders", "{jan}\nrider Annemarie de Wit\nhome 1\nshort\nwork 4")
    expect run_command("map riders")
      == refusal(1, "riders:7: expected a short name for Annemarie de Wit, as in 'short Jan'")

    write_file("map", "junction 1 A\njunction 2 B")
    write_file("riders", jan)
    expect run_command("map riders")
      == refusal(1, "Jan van der Berg's ride to work has no way from 1 A to 2 B")
  })
}

test "riders with the same short name get their numbers, whoever is chosen" with scenarios {
  with_tool(() => {
    write_file("map", polder)
    write_file(
      "riders",
      "rider Jan van der Berg\nshort Jan\nhome 1\nwork 2\n"
        + "rider Jan van Dijk\nshort Jan\nhome 3\nwork 4",
    )
    expect captions("--rider 'Jan van der Berg'")
      == ["#1 Jan work 1/1", "#1 Jan A 1/1", "#1 Jan home 1/1", "#1 Jan B 1/1"]
    expect captions_in(run_command("map riders --closed Veer --width 80").stdout) == [
      "#1 Jan work* 1/1",
      "#1 Jan A* 1/1",
      "#1 Jan home* 1/1",
      "#1 Jan B* 1/1",
      "#2 Jan work* 1/1",
      "#2 Jan home* 1/1",
    ]
  })
}

test "a rider keeps their captions if their full name is another's short name" with scenarios {
  with_tool(() => {
    write_file("map", polder)
    write_file(
      "riders",
      "rider Elisabeth Smit\nshort Liesbeth\nhome 1\nwork 4\nrider Liesbeth\nhome 2\nwork 4",
    )
    expect captions("")
      == ["#1 Lies… work 1/1", "#1 Lies… home 1/1", "Liesbeth work 1/1", "Liesbeth home 1/1"]
  })
}

// Zuid and Noord, with these lines from line 3 on.
fn river(lines: [Str]) -> Text { "junction 1 Zuid\njunction 2 Noord\n{lines.join("\n")}\n" }

const bo_over_the_river = "rider Bo\n  home 1\n  work 2\n"

test "a name with '#' in it is refused, and not cut short" with scenarios {
  advice =
    "a name can't contain '#', so leave it out, or put a space after it if it starts a comment"
  with_tool(() => {
    write_file("map", river([
      "link 1 -> 2: 100 m, ferry Pont 1",
      "link 2 -> 1: 100 m, ferry Pont #1",
      "link 1 <-> 2: 900 m",
    ]))
    write_file("riders", bo_over_the_river)
    expect run_command("map riders --closed 'Pont 1'") == refusal(1, "map:4: {advice}")

    write_file("map", river(["link 1 <-> 2: 900 m"]))
    write_file("riders", "#Our riders\nrider Jan de Wit\n  short Jan#2\n  home 1\n  work 2\n")
    expect run_command("map riders") == refusal(1, "riders:3: {advice}")
  })
}

test "a second crossing in brackets or after a bar is refused" with scenarios {
  with_tool(() => {
    write_file("map", river([
      "junction 3 Eiland",
      "link 1 <-> 2: 100 m, ferry Pont",
      "link 1 <-> 3: 100 m, ferry {each("Pont (bridge Brug)", "Pont|bridge Brug")}",
      "link 3 <-> 2: 50 m",
      "link 1 <-> 2: 900 m",
    ]))
    write_file("riders", bo_over_the_river)
    expect run_command("map riders --closed Pont")
      == refusal(1, "map:5: a link can only have one crossing, so put a junction between them")
  })
}

const road = """
  junction 1 Zuid
  junction 2 Noord
  junction 3 Eiland
  junction 4 Polder
  link 1 <-> 2: 100 m
  link 2 <-> 3: 100 m
  link 3 <-> 4: 100 m
  """

test "stops for the ride home below 'work' are refused, and not taken backward" with scenarios {
  with_tool(() => {
    write_file("map", road)
    write_file("riders", "rider Bo\n  home 1\n  work 4\n  stop-to-home 3\n  stop-to-home 2\n")
    expect run_command("map riders") == refusal(
      1,
      "riders:4: Bo's stops go above 'work', in order from home to work, "
        + "and the ride home takes them last first",
    )
  })
}

test "a link that has run into a crossing's name is refused" with scenarios {
  with_tool(() => {
    write_file("map", river([
      "link 1 -> 2: 100 m, ferry Pont",
      "link 2 -> 1: 100 m, ferry Pontlink 1 <-> 2: 900 m",
    ]))
    write_file("riders", bo_over_the_river)
    expect run_command("map riders --closed Pont") == refusal(
      1,
      "map:4: a crossing's name can't contain ':' or '->', "
        + "so rename it, or split the line if two have run together",
    )
  })
}

test "a letter with a rare mark doesn't make a second crossing" with scenarios {
  name = each("Sa\u{26b}a", "\u{a7a8}ala")
  advice = "so spell them the same, or rename one if they're different crossings"
  with_tool(() => {
    write_file("map", river([
      "link 1 -> 2: 100 m, ferry Sala",
      "link 2 -> 1: 100 m, ferry {name}",
      "link 1 <-> 2: 900 m",
    ]))
    write_file("riders", bo_over_the_river)
    expect run_command("map riders --closed Sala")
      == refusal(1, "map:4: ferry {name} is too like ferry Sala, {advice}")
  })
}

test "comments, and names that only mention a ferry or a bridge, are accepted" with scenarios {
  with_tool(() => {
    write_file(
      "map",
      """
        #Our map
        junction 1 Zuid
        junction 2 Noord
          #link 1 <-> 2: 50 m
        link 1 <-> 2: 100 m, ferry Pont # was Pont #1: see 2 -> 1
        link 1 <-> 2: 200 m, bridge Cambridge Road bridge#
        link 1 <-> 2: 300 m, ferry Pont (old ferry)# weekdays
        link 1 <-> 2: 400 m, ferry Pont (Bridge Brug)
        """,
    )
    write_file("riders", bo_over_the_river)
    expect run_command("map riders --closed Pont")
      == CommandResult { stdout: expected("crossing_names/comments_and_mentions") }
  })
}

test "a lone stop for the ride home can be below 'work', and so can other stops" with scenarios {
  with_tool(() => {
    write_file("map", road)
    write_file(
      "riders",
      """
        rider Ann
          home 1
          stop-to-home 2
          stop-to-home 3
          work 4
        rider Bo
          home 1
          stop-to-work 2
          work 4
          stop-to-home 3
        rider Cas
          home 1
          work 4
          stop 2
          stop 3
        """,
    )
    expect run_command("map riders") == CommandResult { stdout: expected("stops/below_work") }
  })
}
