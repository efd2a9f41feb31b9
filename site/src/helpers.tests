// Steps on the page, and ways to read it back.
import test_tabs { BrowserTab, css, role, wait }

// The ways to press a control.
pub type Means = click | tap | enter | space

// Enters a word, and waits for the barge to stop.
pub fn play(tab: BrowserTab, word: Str) {
  tab.type("Next word", word)
  tab.press_in("Next word", "enter")
  wait(4s)
}

pub fn levels(tab: BrowserTab) -> Text { tab.texts(css(".level")).join("") }

pub fn draft(tab: BrowserTab) -> Text { tab.texts(css(".tile b")).join("") }

pub fn remark(tab: BrowserTab) -> Text { tab.texts(css(".remark")).join("") }

pub fn water_left(tab: BrowserTab) -> Text { tab.texts(css(".water-left")).join("") }

pub fn style(tab: BrowserTab, selector: Str) -> Text {
  tab.attribute(css(selector), "style") else ""
}

// The middle of the drawn barge's waterline. Columns are 140 wide, A is at 420, and a step is 10.
pub fn barge_is_at(tab: BrowserTab, x: Int, y: Int) -> Bool {
  style(tab, ".barge") == "translate: {x}px;" and style(tab, ".afloat") == "translate: 0px {y}px;"
}

// The water that's spent, the water that's left, par, and the forecast if it shows.
pub fn figures(tab: BrowserTab) -> Text { tab.texts(css(".figures dd")).join(" ") }

pub fn logged(tab: BrowserTab) -> List<Text> { tab.texts(css(".logbook .letters")) }

// The "Go back" button of a row of the logbook, counting from 1.
pub fn back_button(number: Int) -> Text {
  css(".logbook .route li:nth-child({number}) button", text: "Go back")
}

// The "Drop" button of a row, counted likewise.
pub fn drop_button(number: Int) -> Text {
  css(".logbook .route li:nth-child({number}) button", text: "Drop")
}

// Each part of each row lies inside the logbook, and clear of every other.
pub fn expect_rows_fit(tab: BrowserTab, has_wastes: Bool = true) {
  frame = tab.bounding_box(css(".words"))
  parts = tab.bounding_boxes(css(".words li > *"))
  drops = tab.count(css(".words .stop", text: "gate shut"))
  expect parts.size == (if has_wastes { 5 } else { 4 }) * logged(tab).size + drops
  for i, part in parts {
    expect frame.x <= part.x and part.x + part.width <= frame.x + frame.width
    expect not parts[..i].any(other => other.overlaps(part))
  }

  for box in ["html", ".logbook", ".words"] { expect not tab.overflows_horizontally(css(box)) }
}

pub fn wasted(tab: BrowserTab) -> Text { tab.texts(css(".waste")).join(", ") }

pub fn struck_out(tab: BrowserTab) -> List<Text> { tab.texts(css(".missed")) }

pub fn stars(tab: BrowserTab, within: Str) -> Text {
  tab.attribute(css("{within} .star-row"), "aria-label") else ""
}

pub fn choose(tab: BrowserTab, title: Str) {
  tab.click("Canals")
  tab.click(title)
}

// The bests in Canals, in the order of its cards, such as "best 11".
pub fn bests(tab: BrowserTab) -> List<Text> { read_in_canals(tab, ".best") }

// The count of stars in Canals, such as "3 of 36 stars".
pub fn tally(tab: BrowserTab) -> Text { read_in_canals(tab, ".tally").join("") }

// Opens Canals, reads it, and closes it again.
pub fn read_in_canals(tab: BrowserTab, selector: Str) -> List<Text> {
  tab.click("Canals")
  shown = tab.texts(css(selector))
  tab.click("Close")
  shown
}

pub fn is_warned(tab: BrowserTab) -> Bool {
  tab.count(role(:alert), showing: "Your changes couldn't be saved on this device.") == 1
}

// The height of each drawn surface, from the river to the summit.
pub fn surfaces(tab: BrowserTab) -> List<Text> {
  List.filled_by(7, place => style(tab, `svg[x="` + "{place * 140}" + `"] .pool`))
}
