// Arranges strips on sheets of paper. All lengths are in millimeters.
import ./layout { Format, Panel }
import ./strip { Strip }

// The area for strips, which fits on A4 and on US Letter.
pub const width = 190
pub const height = 250

pub const tab_length = 8
const gap = 2

// A part of a strip that's cut out in one piece. If the strip goes on, the piece ends in a tab, to
// which the next is glued.
pub data Piece { panels: List<Panel>, has_tab: Bool }

pub fn Piece.length(self, format: Format) -> Int {
  @panels.size * format.panel_length + if @has_tab { tab_length } else { 0 }
}

pub data Placed { piece: Piece, left: Int, top: Int }

fn pieces(strip: Strip, format: Format) -> List<Piece> {
  panels = layout.panels(strip, format)
  parts = panels.chunks((height - tab_length) / format.panel_length).map(part => copy part)
  List.filled_by(parts.size, at => Piece { panels: parts[at], has_tab: at + 1 < parts.size })
}

// Fills columns from the top, in order. Returns what's on each sheet.
pub fn arrange(strips: [Strip], format: Format) -> List<List<Placed>> {
  var sheets = List<List<Placed>>(), sheet = List<Placed>(), left = 0, top = 0
  for piece in strips.flat_map(strip => pieces(strip, format)) {
    length = piece.length(format)
    if top + length > height {
      left += format.width + gap
      top = 0
    }

    if left + format.width > width {
      sheets.push(replace(edit sheet, []))
      left = 0
    }

    sheet.push(Placed { piece, left, top })
    top += length + gap
  }

  sheets.push(sheet)
  sheets
}
