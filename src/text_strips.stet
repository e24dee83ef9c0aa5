// Draws strips as plain text, one below another.
import unicode
import ./layout { Format }
import ./strip { Strip }

pub fn draw(strips: [Strip], format: Format) -> Text {
  strips.map(strip => draw_strip(strip, format)).join("\n")
}

fn draw_strip(strip: Strip, format: Format) -> Text {
  columns = format.columns()
  edge = "+{"-".repeat(columns + 2)}+\n"
  fold = ">{unicode.center(" fold ", columns + 2, '.')}<\n"
  panels = layout.panels(strip, format).map(panel => {
    var lines: List<Text> = [unicode.pad_start(panel.caption, columns)]
    for row in panel.rows {
      match row {
        :words(_, text) => lines.push(text)
        :junction(number, leg, distance) => {
          lines.push(spread(if leg.is_empty() { "" } else { " :" }, leg, columns))
          lines.push(spread("({number})", distance, columns))
        }
      }
    }

    lines.map(line => "| {unicode.pad_end(line, columns)} |\n").join("")
  })

  edge + panels.join(fold) + edge
}

fn spread(left: Str, right: Str, columns: Int) -> Text {
  left + right.pad_start(columns - left.size)
}
