// How the marked part is set out on the page.
import test_tabs { css, open_tab }
import ../staff/glyphs

with test_tabs

test "the sample's marked part announces G major at the end of the line before bar 17" {
  tab = open_tab("/")
  expect tab.texts(css(".tally")) == ["0 of 15 decided"]
  tab.click("Marked part")
  tab.resize(360, 800)
  lines = List.filled_by(
    tab.count(css(".sheet .staff svg")),
    at => ".sheet .staff svg:nth-of-type({at + 1})",
  )
  next = lines.find_where(line => tab.texts(css("{line} .label-bar_number")).first() == "17")
    else panic("bar 17 doesn't begin a line")

  // Two naturals and a sharp follow the last bar line.
  signature = ".mark-bar_line + .mark-signature + .mark-signature + .mark-signature:last-of-type"
  expect tab.attribute(css("{lines[next - 1]} {signature}"), "d") == glyphs.sign(:sharp)

  // Bar 17's line has the clef and the sharp alone.
  expect tab.count(css("{lines[next]} .mark-signature")) == 1
  expect tab.attribute(css("{lines[next]} .mark-clef + .mark-signature"), "d")
    == glyphs.sign(:sharp)
}
