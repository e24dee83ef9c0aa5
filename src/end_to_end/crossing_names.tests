// Which names on a map are one crossing, which are two, and which are refused.
import server/scenarios { CommandResult, run_command, write_file }
import ../main { expected, refusal, with_tool }

// The quickest way around the first crossing is over the second.
fn two_crossings(first: Str, second: Str, last_link: Str = "1 <-> 2: 9000 m") -> Text {
  """
    junction 1 Dijk
    junction 2 Veerhuis
    junction 3 Molen
    link 1 <-> 2: 300 m, {first}
    link 1 <-> 3: 350 m, {second}
    link 3 <-> 2: 400 m
    link {last_link}
    """
}

// Zuid and Noord, with these lines from line 3 on.
fn river(lines: [Str]) -> Text { "junction 1 Zuid\njunction 2 Noord\n{lines.join("\n")}\n" }

const bo_over_the_river = "rider Bo\n  home 1\n  work 2\n"

test "a map that spells a crossing in two ways is refused" with scenarios {
  advice = "so spell them the same, or rename one if they're different crossings"
  with_tool(() => {
    write_file("map", two_crossings("ferry 't Schouw", "ferry ’t Schouw"))
    write_file("riders", "rider Ann\nhome 1\nwork 2")
    expect run_command("map riders")
      == refusal(1, "map:5: ferry ’t Schouw is too like ferry 't Schouw, {advice}")

    // It makes no difference that one is a bridge, or that nobody rides there.
    write_file("map", two_crossings("ferry Mariënwaard-Zuid", "bridge marienwaard zuid"))
    write_file("riders", "rider Ann\nhome {each(1, 3)}\nwork 2")
    expect run_command("map riders")
      == refusal(1, "map:5: bridge marienwaard zuid is too like ferry Mariënwaard-Zuid, {advice}")
  })
}

test "a letter with a rare mark doesn't make a second crossing" with scenarios {
  name = each("Sa\u{26b}a", "\u{a7a8}ala")
  advice = "so spell them the same, or rename one if they're different crossings"
  with_tool(() => {
    write_file("map", river([
      "link 1 -> 2: 100 m, ferry Sala",
      "link 2 -> 1: 100 m, ferry {name}",
      "link 1 <-> 2: 900 m",
    ]))
    write_file("riders", bo_over_the_river)
    expect run_command("map riders --closed Sala")
      == refusal(1, "map:4: ferry {name} is too like ferry Sala, {advice}")
  })
}

test "a detour avoids PONT 1 along with Pont 1, but can take Pont 2" with scenarios {
  with_tool(() => {
    write_file(
      "map",
      two_crossings("ferry Pont 1", "ferry PONT   1", "1 <-> 3: 900 m, ferry Pont 2"),
    )
    write_file("riders", "rider Ann\nhome 1\nwork 2")
    result = run_command("map riders")
    expect result.exit_code == 0 and result.stderr == ""
    marks = result.stdout.lines().filter(line => line.has('~'))
    expect marks.map(line => line.trim_chars(ascii_set("|~ ")))
      == ["ferry Pont 1", "ferry Pont 2", "ferry Pont 1", "ferry Pont 2"]
  })
}

test "a second crossing in brackets or after a bar is refused" with scenarios {
  with_tool(() => {
    write_file("map", river([
      "junction 3 Eiland",
      "link 1 <-> 2: 100 m, ferry Pont",
      "link 1 <-> 3: 100 m, ferry {each("Pont (bridge Brug)", "Pont|bridge Brug")}",
      "link 3 <-> 2: 50 m",
      "link 1 <-> 2: 900 m",
    ]))
    write_file("riders", bo_over_the_river)
    expect run_command("map riders --closed Pont")
      == refusal(1, "map:5: a link can only have one crossing, so put a junction between them")
  })
}

test "a second crossing in a list is refused, even if its name has no letters" with scenarios {
  with_tool(() => {
    write_file("map", river(["link 1 <-> 2: 100 m, ferry Pont + bridge ?"]))
    write_file("riders", bo_over_the_river)
    expect run_command("map riders")
      == refusal(1, "map:3: a link can only have one crossing, so put a junction between them")
  })
}

test "a link that has run into a crossing's name is refused" with scenarios {
  with_tool(() => {
    write_file("map", river([
      "link 1 -> 2: 100 m, ferry Pont",
      "link 2 -> 1: 100 m, ferry Pontlink 1 <-> 2: 900 m",
    ]))
    write_file("riders", bo_over_the_river)
    expect run_command("map riders --closed Pont") == refusal(
      1,
      "map:4: a crossing's name can't contain ':' or '->', "
        + "so rename it, or split the line if two have run together",
    )
  })
}

test "a name with '#' in it is refused, and not cut short" with scenarios {
  advice =
    "a name can't contain '#', so leave it out, or put a space after it if it starts a comment"
  with_tool(() => {
    write_file("map", river([
      "link 1 -> 2: 100 m, ferry Pont 1",
      "link 2 -> 1: 100 m, ferry Pont #1",
      "link 1 <-> 2: 900 m",
    ]))
    write_file("riders", bo_over_the_river)
    expect run_command("map riders --closed 'Pont 1'") == refusal(1, "map:4: {advice}")

    write_file("map", river(["link 1 <-> 2: 900 m"]))
    write_file("riders", "#Our riders\nrider Jan de Wit\n  short Jan#2\n  home 1\n  work 2\n")
    expect run_command("map riders") == refusal(1, "riders:3: {advice}")
  })
}

test "comments, and names that only mention a ferry or a bridge, are accepted" with scenarios {
  with_tool(() => {
    write_file(
      "map",
      """
        #Our map
        junction 1 Zuid
        junction 2 Noord
          #link 1 <-> 2: 50 m
        link 1 <-> 2: 100 m, ferry Pont # was Pont #1: see 2 -> 1
        link 1 <-> 2: 200 m, bridge Cambridge Road bridge#
        link 1 <-> 2: 300 m, ferry Pont (old ferry)# weekdays
        link 1 <-> 2: 400 m, ferry Pont (Bridge Brug)
        """,
    )
    write_file("riders", bo_over_the_river)
    expect run_command("map riders --closed Pont")
      == CommandResult { stdout: expected("crossing_names/comments_and_mentions") }
  })
}
