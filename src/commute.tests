import ./helpers { Corner, Sketch, Surface, corners, map_from, shortest }
import ./riders { Stop }

test "each 'No detour' has a warning, which is true of the map" (
  spokes: [Surface; corners],
  more: List<Sketch>,
  home: Corner,
  stops: List<Corner>,
  work: Corner,
) {
  // Every junction has a link to the first, so every commute can be ridden.
  hub = List.filled_by(corners, to => {
    Sketch { from: 0, to, meters: 2, is_one_way: false, surface: spokes[to] }
  })

  network = map_from(hub + more)
  rider = Rider {
    name: "Ann",
    number: 1,
    home,
    work,
    stops: stops.map(junction => Stop { junction }),
  }

  planned = plan(Day.new(network), rider)
  alerts = planned.strips.flat_map(each => each.entries.flat_map(entry => entry.alerts))
  expect planned.warnings.size == alerts.count(alert => alert.starts_with("No detour"))

  for warning in planned.warnings {
    closed = network.crossings.find_where(crossing => warning.contains("if {crossing} is closed"))
      else panic("a warning names its crossing")

    // A warning that names no junction is about the whole ride.
    (start, end) = if warning.contains("ride to work") { (home, work) } else { (work, home) }
    from = network.junctions.find_where(junction => warning.contains("from {junction} ")) else start
    expect shortest(network.links.filter(link => link.crossing != closed), from, end) is none
  }
}
