// What the tests share: small maps, a slow model, plain strips and a way to show a mistake.
import ./map_file
import ./network { Link, Network }
import ./route { Visit }
import ./statements { Mistake }
import ./strip { Entry, Strip }

// A junction's id is the same as its number.
pub fn map_of(links: [Str]) -> Network {
  var text = ""
  for number in 0..10 { text.add("junction {number} Place {number}\n") }
  for link in links { text.add("link {link}\n") }
  map_file.read(text)
}

// As in "1@0 2*@100", where a star marks a stop.
pub fn outline(route: [Visit]) -> Text {
  route
    .map(visit => "{visit.junction}{if visit.is_stop { "*" } else { "" }}@{visit.meters}")
    .join(" ")
}

// With few junctions and few lengths, generated maps have many ties, loops and parallel links.
pub const corners = 7
pub type Corner = Int where 0 <= it < corners
pub type Short = u32 where 1 <= it <= 3
pub type Surface = road | lane | ferry | bridge
pub data Sketch { from: Corner, to: Corner, meters: Short, is_one_way: Bool, surface: Surface }

pub fn map_from(sketches: [Sketch]) -> Network {
  var network = Network.new()
  for corner in 0..corners { network.add_junction(corner % 5, "Place {corner}") }
  ferry = network.add_crossing(:ferry, "Pont")
  bridge = network.add_crossing(:bridge, "Brug")
  for sketch in sketches {
    if sketch.from == sketch.to { continue }
    network.add_link(Link {
      from: sketch.from,
      to: sketch.to,
      meters: sketch.meters,
      is_one_way: sketch.is_one_way,
      crossing: match sketch.surface {
        :ferry => ferry
        :bridge => bridge
        :road | :lane => none
      },
    })
  }

  network
}

// A slow model of the shortest distance, which tries every link once for each junction.
pub fn shortest(links: [Link], from: Int, to: Int) -> Int? {
  var best = Map.of_pairs([(from, 0)])
  for _ in 0..corners {
    for link in links {
      improve(edit best, link.from, link.to, link.meters)
      if not link.is_one_way { improve(edit best, link.to, link.from, link.meters) }
    }
  }

  best.get(to)
}

fn improve(edit best: Map<Int, Int>, from: Int, to: Int, meters: Int) {
  total = (best.get(from) else return) + meters
  best[to] = min(total, best.get(to) else total)
}

pub fn entry(number: Int, meters: Int, place: Text? = none) -> Entry {
  Entry { crossing: none, number, place, leg: 5, meters, is_stop: false, alerts: [] }
}

pub fn strip_of(entries: List<Entry>) -> Strip {
  Strip {
    rider: "Anneke van der Meer",
    rider_number: 7,
    label: "home",
    heading: [],
    entries,
    ending: [],
  }
}

// As in "4: the map has no junction 56".
pub fn complaint(read_file: fn() fails Mistake) -> Text {
  read_file() catch e { return "{e.line}: {e.message}" }
  "no mistake"
}
