// Opens the page in a test's tab, and reads back what it says.
import test_tabs { BrowserTab, css, open_blank_tab, wait }
import ../shelf { Card, Shelf }
import ./samples { shelf_in }

// A fresh page, with the show switched off unless it's asked for. `saved` is the shelf that the
// browser has kept. The page runs without a GPU too, which is much quicker, and even with one it
// draws nothing until a test asks.
pub fn open_page(
  has_show: Bool = false,
  saved: Str? = none,
  browser: Str = "tab",
  size: (Int, Int)? = none,
  has_gpu: Bool = false,
  has_touch: Bool = false,
) -> BrowserTab {
  tab = open_blank_tab(browser: browser)
  if saved is some(text) { tab.store(:local, "pours", text) }
  if size is some((width, height)) { tab.resize(width, height) }
  if has_touch { tab.add_touch_screen() }
  if has_gpu {
    tab.add_gpu()
    tab.set_gpu_drawing(false)
  }

  // With many fewer frames than this, the world would slow down.
  tab.set_frame_rate(16)
  tab.visit("/")

  // The view is fitted to the window only once the GPU has started.
  if has_gpu { wait(200ms) }
  if not has_show { toggle_show(tab) }
  tab
}

pub fn toggle_show(tab: BrowserTab) {
  for label in ["More", "Play by itself when left alone"] { tab.click(label) }
  tab.press("escape")
}

// The same page with its shelf open.
pub fn open_shelf(saved: Str, browser: Str = "tab") -> BrowserTab {
  tab = open_page(saved: saved, browser: browser)
  tab.click("Pours")
  tab
}

// A reload switches the show on again, and closes the shelf.
pub fn reload_shelf(tab: BrowserTab) {
  tab.reload()
  toggle_show(tab)
  tab.click("Pours")
}

pub data Counts { in_jar: Int, in_flight: Int, on_floor: Int }

pub const full_jar = Counts { in_jar: 3000, in_flight: 0, on_floor: 0 }

pub fn Counts.total(self) -> Int { @in_jar + @in_flight + @on_floor }

// Each has to be written with its comma, as in "3,000".
pub fn counts(tab: BrowserTab) -> Counts {
  [in_jar, in_flight, on_floor] = tab.texts(css(".counts dd")).map(text => {
    count = text.replace(",", "").to_int() else panic("not a count")
    expect text == count.with_commas()
    count
  }) else panic("there aren't three counts")

  Counts { in_jar, in_flight, on_floor }
}

pub fn wait_for_pile(tab: BrowserTab) {
  for _ in 0..70 {
    if counts(tab).on_floor != 3000 { wait(1s) }
  }

  expect counts(tab).on_floor == 3000
}

// The numbers of the cards on the open shelf, or of those that are ".starred" or ".compared".
pub fn listed(tab: BrowserTab, only: Str = ".pour") -> List<Int> {
  tab.texts(css("{only} h3"))
    .map(title => title.strip_prefix("Pour ")?.to_int() else panic("no number"))
}

// Some of the colors in a card's picture, along a line through its pile.
pub fn pile_colors(tab: BrowserTab, card: Str = ".pour:first-child") -> List<(Int, Int, Int)> {
  canvas = css("{card} canvas")
  List.filled_by(40, k => {
    color = tab.color_at(canvas, 77.0 + F64(k) * 3.0, 90.0)
    (color.r, color.g, color.b)
  })
}

pub fn hint(tab: BrowserTab) -> Text { tab.texts(css("header [role=status]"))[0] }

pub fn figures(tab: BrowserTab) -> List<Text> { tab.texts(css(".figures")) }

pub fn jar_height(tab: BrowserTab) -> Int {
  tab.value("Jar height").to_int() else panic("no height")
}

pub const how_to_get_one = "No pours yet. Start with a full jar, give the chain a tug, and let all 3,000 beads reach the floor."

// Makes a whole pour, and opens the shelf.
pub fn make_a_pour(tab: BrowserTab) {
  tab.press("escape")
  if counts(tab).in_jar != 3000 {
    tab.click("Lay it in")
    wait(22s)
  }

  tab.click("Tug")
  wait(1s)
  wait_for_pile(tab)
  tab.click("Pours")
}

// Stamps are random, so they're left out.
pub fn saved_in(tab: BrowserTab) -> Shelf {
  saved = shelf_in(tab.stored(:local, "pours") else panic("nothing was saved"))
  Shelf.restored(saved.cards.map(card => Card { ..card, stamp: none }), saved.made)
}

// The usual arch, the best arch and the time of each card on the open shelf.
pub fn card_figures(tab: BrowserTab) -> List<Text> { tab.texts(css(".pour dd")) }

// Those of a pour that nothing disturbs, on a fresh page.
pub const plain_figures: List<Text> = ["38 links", "50 links", "38 seconds"]
