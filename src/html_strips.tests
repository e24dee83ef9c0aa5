import ./helpers { entry, strip_of }

fn page_for(junctions: Int, place: Text? = none, format: Format = Format {}) -> Text {
  draw([strip_of(List.filled(junctions, entry(12, 70, place)))], format)
}

test "one unit of the drawing is a millimeter, and a strip has the size that was asked for" {
  page = page_for(1, format: Format { width: 45, panel_length: 60 })
  expect page.contains(`<svg width="190mm" height="259mm" viewBox="0 0 190 259"`)
  expect page.contains(`<rect class="cut" width="45" height="60"/>`)
}

test "a long strip has folds, tabs and as many sheets as it needs" {
  page = page_for(9 * 16)
  expect page.count("class='fold'") == 10 and page.count("class='tab'") == 5
  expect page.count("<svg") == 2 and page.contains("Sheet 2/2")
  expect page.count(">12</text>") == 9 * 16
}

test "a name can't add markup" {
  expect page_for(1, "<b>&").contains(">&lt;b&gt;&amp;</text>")
}
