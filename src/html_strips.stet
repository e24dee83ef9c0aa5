// Draws strips as a page to print at its true size. Each sheet is an SVG picture in millimeters.
import markup
import ./layout { Format, Panel, Row, line_mm, margin_mm }
import ./sheets { Placed }
import ./strip { Strip }

const style: Html = embed "style.html"
const footer_mm = 9

pub fn draw(strips: [Strip], format: Format) -> Text {
  all = sheets.arrange(strips, format)
  pictures = List.filled_by(all.size, at => draw_sheet(all[at], format, "{at + 1}/{all.size}"))
  page: Html = """
    <!doctype html>
    <html lang="en">
    <meta charset="utf-8">
    <title>Handlebar strips</title>
    {style}
    {pictures}
    </html>

    """
  page.into_text()
}

fn draw_sheet(sheet: [Placed], format: Format, position: Str) -> Html {
  width = sheets.width
  height = sheets.height + footer_mm
  ruler = sheets.height + 5
  pieces = sheet.map(placed => draw_piece(placed, format))
  """
    <svg width="{width}mm" height="{height}mm" viewBox="0 0 {width} {height}" overflow="visible">
    {pieces}
    <rect class="cut" y="{ruler}" width="50" height="2"/>
    <text class="caption" x="52" y="{ruler + 2}">50 mm at true size. Cut solid lines, fold dashed ones.</text>
    <text class="caption right" x="{width}" y="{ruler + 2}">Sheet {position}</text>
    </svg>

    """
}

fn draw_piece(placed: Placed, format: Format) -> Html {
  piece = placed.piece
  width = format.width
  var shapes = List<Html>()
  for at, panel in piece.panels {
    top = at * format.panel_length
    if at > 0 {
      shapes.push("<line class='fold' x2='{width}' y1='{top}' y2='{top}'/>\n")
    }

    shapes.push(draw_panel(panel, top, format))
  }

  if piece.has_tab {
    top = piece.panels.size * format.panel_length
    shapes.push("<rect class='tab' y='{top}' width='{width}' height='{sheets.tab_length}'/>\n")
    shapes.push(draw_text("caption", margin_mm, top + 2, "Glue next here"))
  }

  """
    <g transform="translate({placed.left} {placed.top})">
    {shapes}<rect class="cut" width="{width}" height="{piece.length(format)}"/>
    </g>

    """
}

fn draw_panel(panel: Panel, panel_top: Int, format: Format) -> Html {
  var top = panel_top + margin_mm
  var shapes: List<Html> = [
    draw_text("caption right", format.width - margin_mm, top, panel.caption),
  ]
  top += line_mm
  for row in panel.rows {
    shapes.push(draw_row(row, top, format))
    top += row.height() * line_mm
  }

  Html.join(shapes)
}

fn draw_row(row: Row, top: Int, format: Format) -> Html {
  match row {
    :words(:alert, text) => Html.join([
      "<rect class='highlight' x='1' y='{top}' width='{format.width - 2}' height='{line_mm}'/>",
      draw_text("alert", margin_mm, top, text),
    ])
    :words(kind, text) => draw_text(kind.name, margin_mm, top, text)
    :junction(number, leg, distance) => Html.join([
      // The rule shows that a place name belongs to the junction above it.
      "<line class='rule' x2='{format.width}' y1='{top}' y2='{top}'/>",
      draw_sign(number, top),
      draw_text("leg right", format.width - margin_mm, top, leg),
      draw_text("distance right", format.width - margin_mm, top + line_mm, distance),
    ])
  }
}

// A ring like the one on the signpost, which widens for a long number.
fn draw_sign(number: Str, top: Int) -> Html {
  width = 3 * max(number.size, 2) + 3
  """
    <rect class="sign" x="{margin_mm}" y="{F64(top) + 0.75}" width="{width}" height="6.5" rx="3.25"/>
    <text class="number middle" x="{F64(margin_mm) + F64(width) / 2.0}" y="{F64(top) + 5.8}">{number}</text>

    """
}

// Draws one line, whose top is at `top`.
fn draw_text(classes: Str, x: Int, top: Int, text: Str) -> Html {
  "<text class='{classes}' x='{x}' y='{top + 3}'>{text}</text>\n"
}
