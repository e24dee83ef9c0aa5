import ./helpers { entry, strip_of }

fn strip_through(junctions: Int) -> Strip {
  strip_of(List.filled_by(junctions, number => entry(number, number)))
}

test "a strip that's longer than a sheet is cut into pieces with tabs" {
  [sheet] =
    arrange([strip_through(30), strip_through(1)], Format {}) else panic("it fits on one sheet")
  expect sheet.map(each => (each.left, each.top, each.piece.panels.size, each.piece.has_tab))
    == [(0, 0, 3, true), (38, 0, 1, false), (38, 82, 1, false)]
}

test "every panel is placed once, on the paper, and no two pieces overlap" (
  sizes: List<u8>,
  format: Format,
) {
  set_time_limit(120s)
  strips = sizes.map(size => strip_through(size))
  sheets = arrange(strips, format)
  expect sheets.flat_map(sheet => sheet.flat_map(placed => placed.piece.panels))
    == strips.flat_map(strip => layout.panels(strip, format))
  for sheet in sheets {
    for at, placed in sheet {
      expect placed.left + format.width <= width
        and placed.top + placed.piece.length(format) <= height
      expect sheet[..at].all(other => {
        other.left + format.width < placed.left
          or other.top + other.piece.length(format) < placed.top
      })
    }
  }
}
