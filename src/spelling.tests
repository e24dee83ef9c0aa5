test "a letter is kept without its accent or stroke, and a ligature is spelled out" {
  expect bare("Mariënwaard-Zuid") == "marienwaardzuid"
  expect bare("Łódź, Ærø") == "lodzaero"
  expect bare("Ĳ-Straße") == "ijstrasse"
  expect bare(each("Işık", "IŞIK", "İŞİK")) == "isik"
}

test "no kind of apostrophe is a letter" {
  expect bare("{each("'", "’", "‘", "`", "´", "\u{2bc}", "\u{2b9}")}t Schouw") == "tschouw"
}

test "a number is kept however it's written" {
  expect bare("Pont {each("2", "²", "②", "２")}") == "pont2"
  expect bare("Pont Ⅱ") == "pontii"
}
