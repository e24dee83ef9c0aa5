// What a rider's `short` line changes, and what it doesn't.
import server/scenarios { CommandResult, run_command, write_file }
import ../drawn { captions_in }
import ../main { captions, expected, refusal, with_tool }

const polder = """
  junction 1 Aalst
  junction 2 Beek
  junction 3 Eiland
  junction 4 Polder
  link 1 Aalst <-> 2 Beek: 400 m, ferry Pont
  link 1 Aalst <-> 4 Polder: 1500 m
  link 4 Polder <-> 2 Beek: 1700 m
  link 2 Beek <-> 3 Eiland: 250 m, ferry Veer
  """

test "a short name is for the captions, and not for the titles or --rider" with scenarios {
  with_tool(() => {
    write_file("map", polder)
    write_file("riders", "rider Jan van der Berg\nshort Jan\nhome 1 Aalst\nwork 2 Beek")
    expect run_command("map riders") == CommandResult { stdout: expected("short_names/jan") }
    expect run_command("map riders --rider Jan") == refusal(2, "there's no rider named Jan")
  })
}

test "a short name is printed as written, with one space between words" with scenarios {
  with_tool(() => {
    write_file("map", polder)
    write_file(
      "riders",
      "rider Annemarie de Wit\nhome 1 Aalst\nwork 4 Polder\n"
        + "rider Pieter Jan Bakker\nhome 4 Polder\nwork 2 Beek\nshort   piet   B  # as on his bell",
    )
    expect run_command("map riders") == CommandResult { stdout: expected("short_names/two_words") }
  })
}

test "warnings keep the full name, with or without --closed" with scenarios {
  with_tool(() => {
    write_file("map", polder)
    write_file(
      "riders",
      "rider Annemarie de Wit\nshort Mieke\nhome 1 Aalst\nwork 4 Polder\n"
        + "rider Elisabeth Smit\nshort Liesbeth\nhome 3 Eiland\nwork 4 Polder",
    )
    chosen = run_command("map riders --rider 'elisabeth smit'")
    expect chosen.exit_code == 0 and chosen.stdout == expected("short_names/chosen")
    expect chosen.stderr.lines() == [
      "strips: warning: Elisabeth Smit's ride to work has no detour from 3 Eiland if ferry Veer is closed",
      "strips: warning: Elisabeth Smit's ride home has no detour from 2 Beek if ferry Veer is closed",
    ]

    closed = run_command("map riders --closed Veer")
    expect closed.exit_code == 0 and closed.stdout == expected("short_names/closed")
    expect closed.stderr.lines() == [
      "strips: warning: the closures leave no way for Elisabeth Smit's ride to work",
      "strips: warning: the closures leave no way for Elisabeth Smit's ride home",
    ]
  })
}

test "a short name that doesn't fit is shortened, even if the full name would fit" with scenarios {
  with_tool(() => {
    write_file("map", polder)
    write_file("riders", "rider Bo\nshort Boudewijn\nhome 1 Aalst\nwork 2 Beek")
    expect run_command("map riders") == CommandResult { stdout: expected("short_names/too_long") }
  })
}

test "a second or empty 'short' line is a mistake, and errors keep the full name" with scenarios {
  jan = "rider Jan van der Berg\nshort Jan\nhome 1\nwork 2"
  with_tool(() => {
    write_file("map", polder)
    write_file("riders", "{jan}\nshort Jantje")
    expect run_command("map riders")
      == refusal(1, "riders:5: Jan van der Berg already has a 'short' line")

    write_file("riders", "{jan}\nrider Annemarie de Wit\nhome 1\nshort\nwork 4")
    expect run_command("map riders")
      == refusal(1, "riders:7: expected a short name for Annemarie de Wit, as in 'short Jan'")

    write_file("map", "junction 1 A\njunction 2 B")
    write_file("riders", jan)
    expect run_command("map riders")
      == refusal(1, "Jan van der Berg's ride to work has no way from 1 A to 2 B")
  })
}

test "riders with the same short name get their numbers, whoever is chosen" with scenarios {
  with_tool(() => {
    write_file("map", polder)
    write_file(
      "riders",
      "rider Jan van der Berg\nshort Jan\nhome 1\nwork 2\n"
        + "rider Jan van Dijk\nshort Jan\nhome 3\nwork 4",
    )
    expect captions("--rider 'Jan van der Berg'")
      == ["#1 Jan work 1/1", "#1 Jan A 1/1", "#1 Jan home 1/1", "#1 Jan B 1/1"]
    expect captions_in(run_command("map riders --closed Veer --width 80").stdout) == [
      "#1 Jan work* 1/1",
      "#1 Jan A* 1/1",
      "#1 Jan home* 1/1",
      "#1 Jan B* 1/1",
      "#2 Jan work* 1/1",
      "#2 Jan home* 1/1",
    ]
  })
}

test "a rider keeps their captions if their full name is another's short name" with scenarios {
  with_tool(() => {
    write_file("map", polder)
    write_file(
      "riders",
      "rider Elisabeth Smit\nshort Liesbeth\nhome 1\nwork 4\nrider Liesbeth\nhome 2\nwork 4",
    )
    expect captions("")
      == ["#1 Lies… work 1/1", "#1 Lies… home 1/1", "Liesbeth work 1/1", "Liesbeth home 1/1"]
  })
}

test "--rider goes by full names, even if one is also a shared short name" with scenarios {
  with_tool(() => {
    write_file(
      "map",
      """
        junction 1 Aalst
        junction 2 Beek
        link 1 Aalst <-> 2 Beek: 500 m
        """,
    )
    write_file(
      "riders",
      """
        rider Jan de Wit
          short Jan
          home 1 Aalst
          work 2 Beek
        rider Jan Smit
          short Jan
          home 2 Beek
          work 1 Aalst
        rider Jan
          home 1 Aalst
          work 2 Beek
        """,
    )
    expect run_command("map riders --rider 'jan  smit' --rider Jan")
      == CommandResult { stdout: expected("short_names/namesakes") }
  })
}
