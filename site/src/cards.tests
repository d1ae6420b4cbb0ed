import test_tabs { BrowserTab, becomes_true, css, open_blank_tab, wait }

with test_tabs

// The page runs without a GPU, which is much quicker. The show is left on.
fn load(tab: BrowserTab) {
  tab.set_frame_rate(15)
  tab.visit("/")
  wait(200ms)
}

fn toggle_show(tab: BrowserTab) {
  tab.click("More")
  tab.click("Play by itself when left alone")
  tab.press("escape")
}

fn open_quiet_page() -> BrowserTab {
  tab = open_blank_tab()
  load(tab)
  toggle_show(tab)
  tab
}

fn in_jar(tab: BrowserTab) -> Text { tab.texts(css(".counts .jar dd"))[0] }

fn on_floor(tab: BrowserTab) -> Text { tab.texts(css(".counts .floor dd"))[0] }

fn wait_for_pile(tab: BrowserTab) {
  for _ in 0..70 {
    if on_floor(tab) != "3,000" { wait(1s) }
  }

  expect on_floor(tab) == "3,000"
}

fn titles(tab: BrowserTab) -> List<Text> { tab.texts(css(".pour h3")) }

const how_to_get_one = "No pours yet. Start with a full jar, give the chain a tug, and let all 3,000 beads reach the floor."

// Some of the colors in the newest card's picture, along a line through its pile.
fn picture(tab: BrowserTab) -> List<(Int, Int, Int)> {
  canvas = css(".pour:first-child canvas")
  List.filled_by(40, k => {
    color = tab.color_at(canvas, 77.0 + F64(k) * 3.0, 90.0)
    (color.r, color.g, color.b)
  })
}

test "a pour gets its card as the last bead lands, and new colors and laying leave that alone" {
  set_time_limit(4m)
  tab = open_quiet_page()
  tab.click("Tug")
  tab.click("Pours")
  wait(30s)
  while on_floor(tab) != "3,000" {
    expect tab.is_visible(how_to_get_one) and titles(tab).is_empty()
    wait(100ms)
  }

  expect titles(tab) == ["Pour 1"] and not tab.is_visible(how_to_get_one)
  expect tab.texts(css(".pour dt")) == ["usual arch", "best arch", "time"]
  expect tab.texts(css(".pour dd")) == ["38 links", "50 links", "38 seconds"]
  expect tab.texts(css(".setup > *"))
    == ["Height 74, tilt 11°, stiffness 100", "2 pegs and 1 pulley"]
  (words, colors) = (tab.texts(css(".pour")), picture(tab))
  expect colors.any(((r, _, b)) => r > b + 80) and colors.any(((r, _, b)) => b > r + 80)

  tab.press("escape")
  tab.click("More")
  tab.click("Ember")
  tab.click("Lay it in")
  wait(4s)
  tab.click("Pours")
  expect tab.texts(css(".pour")) == words and picture(tab) == colors
}

test "a card has the colors that its pour ended in, and says if the setup changed on the way" {
  set_time_limit(4m)
  tab = open_quiet_page()
  tab.click("Tug")
  wait(12s)
  tab.type("Jar height", "100")
  tab.click("More")
  tab.click("Ember")
  wait_for_pile(tab)
  tab.click("Pours")
  expect tab.texts(css(".setup > *"))
    == ["Height 74, tilt 11°, stiffness 100", "2 pegs and 1 pulley", "changed on the way"]
  expect picture(tab).any(((r, _, b)) => r > b + 80) and picture(tab).all(((r, _, b)) => b < r + 60)
}

test "the show waits 20 seconds after any use of the shelf, and then goes on behind it" {
  set_time_limit(4m)
  tab = open_blank_tab()
  load(tab)
  tab.click("Pours")
  wait(19s)
  tab.press("shift")
  wait(19s)
  tab.click(css(".no-cards"))
  wait(19500ms)
  expect in_jar(tab) == "3,000"
  expect becomes_true(2s, () => in_jar(tab) != "3,000") and tab.is_visible(how_to_get_one)
}
