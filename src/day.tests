import ./map_file

// A link's length is also its position in the file.
fn river() -> Network {
  map_file.read("""
    junction 1 Dijk
    junction 2 Veerhuis
    link 1 -> 2: 1 m, ferry Het  Schouw
    link 2 -> 1: 2 m, ferry HET SCHOUW
    link 1 <-> 2: 3 m, ferry Veer
    link 1 <-> 2: 4 m, bridge Brug
    link 1 <-> 2: 5 m
    group High water: het schouw, Veer
    group Storm, or ice: Veer, Brug, Brug
    """)
}

fn closing(names: [Text]) -> Day { Day.new(river(), names) }

fn open_links(names: [Text]) -> List<Int> {
  closing(names).open.links.map(link => Int(link.meters))
}

test "a name closes every link of its crossing or its group, and no other" {
  expect open_links(["Het Schouw"]) == [3, 4, 5]
  expect open_links(["High water"]) == [4, 5]
  expect open_links(["Storm, or ice"]) == [1, 2, 5]
  expect open_links(["Brug", "High water"]) == [5]
  expect closing([]).is_ordinary() and open_links([]) == [1, 2, 3, 4, 5]
}

test "only the links that are left are found from a junction" {
  open = closing(["High water"]).open
  expect open.links_at(each(0, 1)).map(id => Int(open.links[id].meters)) == [4, 5]
}

test "the names keep their order, come once each, and are spelled as on the map" {
  expect closing(["veer", " HIGH \u{a0}water ", "het\tschouw", "VEER", "High water"]).closed
    == ["Veer", "High water", "Het Schouw"]
}

test "a name that's only like one on the map is unknown" {
  name = each("", "High-water", "HetSchouw", "Véér", "ferry Veer", "Veer, Brug", "Dijk")
  expect closing(["Brug", name]) fails UnknownName { .. }
}
