import ./helpers { map_of }
import ./riders_file

// The numbers of the riders whose short names are shared.
fn sharers(headings: [Str]) -> List<Int> {
  text = headings.map(heading => "rider {heading}\nhome 1\nwork 2\n").join("")
  riders_file.read(text, map_of([]))
    .filter(rider => rider.shares_short_name)
    .map(rider => rider.number)
}

test "a short name is shared if an earlier or a later rider goes by it too" {
  expect sharers(["A\nshort Jan", "B\nshort Bo", "C\nshort Jan", "D\nshort Jan"]) == [1, 3, 4]
  expect sharers(["A\nshort Jan  B", "Jan B"]) == [1]
  expect sharers(["Jan", "B\nshort Jan"]) == [2]
  expect sharers(["Jan\nshort Jan", "B\nshort Jan"]) == [1, 2]
}

test "a full name that's in no caption isn't shared" {
  expect sharers(["Jan\nshort Jan"]) == []
  expect sharers(["Jan\nshort Piet", "Piet\nshort Jan"]) == []
}

test "short names are compared as they look in print" {
  expect sharers(["A\nshort Ren\u{e9}", "B\nshort Rene\u{301}", "C\nshort Rene"]) == [1, 2]
  expect sharers(["A\nshort Jan", "B\nshort jan", "Jan B"]) == []
}
