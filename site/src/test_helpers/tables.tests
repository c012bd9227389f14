// Reads a screen's table as a person does, by where things are drawn and not by their order in the
// markup.
import test_tabs { BoundingBox, BrowserTab, css }

// The text of each cell that's drawn below this heading, from the top down.
pub fn cells_under(tab: BrowserTab, heading: Str) -> List<Text> {
  column = tab.bounding_box(css("th", showing: heading))
  texts = tab.texts(css("td"))
  var found = List<Text>()
  for i, cell in tab.bounding_boxes(css("td")) {
    if spans(column, cell) { found.push(texts[i]) }
  }

  found
}

// Every heading and cell can be read whole, without scrolling the page or the table sideways.
pub fn expect_table_in_sight(tab: BrowserTab) {
  frame = tab.bounding_boxes(css(".data-table"))[0]  // Several tables are one above another.
  expect tab.bounding_boxes(css("th span, td")).all(part => spans(frame, part))
  expect not tab.overflows_horizontally(css(".data-table"))
  expect not tab.overflows_horizontally(css("th span, td, td > *"))
  expect spans(tab.bounding_box(css("html")), frame) and not tab.overflows_horizontally(css("html"))
}

// Whether `inner` is between the left and right edges of `outer`, to the nearest pixel.
fn spans(outer: BoundingBox, inner: BoundingBox) -> Bool {
  outer.x - 0.5 <= inner.x and inner.x + inner.width <= outer.x + outer.width + 0.5
}
