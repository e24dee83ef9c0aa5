// How a caption says whose panel it is, when the rider's name doesn't fit.
import server/scenarios { write_file }
import ../main { captions, with_tool }

// A one-way road through the junctions, with a long link from the last back to the first.
fn ring(junctions: Int) -> Text {
  var map = "junction 1 Plek\nlink {junctions} -> 1: 9000 m\n"
  for to in 2..=junctions {
    map.add("junction {to} Plek\nlink {to - 1} -> {to}: 500 m\n")
  }

  map
}

test "riders whose names begin alike get their numbers in their captions" with scenarios {
  with_tool(() => {
    write_file(
      "map",
      """
        junction 1 Dijk
        junction 2 Veerhuis
        junction 3 Molen
        link 1 <-> 2: 300 m, ferry Pont
        link 1 <-> 3: 350 m, ferry Pont
        link 3 <-> 2: 400 m
        link 1 <-> 2: 9000 m
        """,
    )
    write_file("riders", "rider Annelies\nhome 1\nwork 2\nrider Annemarie\nhome 1\nwork 2")
    expect captions("") == [
      "Annelies work 1/1",
      "Annelies A 1/1",
      "Annelies home 1/1",
      "Annelies B 1/1",
      "#2 Anne… work 1/1",
      "Annemarie A 1/1",
      "#2 Anne… home 1/1",
      "Annemarie B 1/1",
    ]
  })
}

test "a rider's number is their position in the file, whoever is chosen" with scenarios {
  jans = "rider Jan van der Berg\nhome 1\nwork 3\nrider Jan van Dijk\nhome 3\nwork 1"
  with_tool(() => {
    write_file("map", ring(3))
    write_file("riders", jans)
    expect captions("--panel-length 40") == [
      "#1 Jan … work 1/2",
      "#1 Jan … work 2/2",
      "#1 Jan … home 1/2",
      "#1 Jan … home 2/2",
      "#2 Jan … work 1/2",
      "#2 Jan … work 2/2",
      "#2 Jan … home 1/2",
      "#2 Jan … home 2/2",
    ]

    write_file("riders", "rider Ann\nhome 1\nwork 2\n{jans}")
    expect captions("--rider 'Jan van Dijk' --width 32") == ["#3 Ja… work 1/1", "#3 Ja… home 1/1"]
  })
}

test "a name gets the room that's left in each caption, or is left out" with scenarios {
  marijke = "rider Marijke\nhome 1\nwork 36"
  with_tool(() => {
    write_file("map", ring(36))
    write_file("riders", marijke)
    expect captions("--panel-length 40")
      == List.filled_by(9, at => "#1 Mar… work {at + 1}/10")
        + ["#1 Ma… work 10/10", "Marijke home 1/2", "Marijke home 2/2"]

    write_file(
      "riders",
      List.filled_by(9, at => "rider R{at}\nhome 1\nwork 2\n").join("") + marijke,
    )
    expect captions("--rider Marijke --width 32 --panel-length 40")
      == List.filled_by(10, at => "#10 work {at + 1}/10") + ["#10 M… home 1/2", "#10 M… home 2/2"]
  })
}
