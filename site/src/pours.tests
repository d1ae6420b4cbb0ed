// Two windows that save at the same moment. A test's tabs hear each other at once, so these are in
// two browsers, and the tests carry what's saved between them.
import test_tabs { BrowserTab, css, open_blank_tab, wait }
import ./helpers { saved_samples }

with test_tabs

fn open_shelf(browser: Str, saved: Str) -> BrowserTab {
  tab = open_blank_tab(browser: browser)
  tab.store(:local, "pours", saved)
  tab.set_frame_rate(15)
  tab.visit("/")
  for label in ["More", "Play by itself when left alone"] { tab.click(label) }
  tab.press("escape")
  tab.click("Pours")
  tab
}

fn open_both(saved: Str) -> (BrowserTab, BrowserTab) {
  (open_shelf("one", saved), open_shelf("other", saved))
}

fn pass_on(from: BrowserTab, to: BrowserTab) {
  to.store(:local, "pours", from.stored(:local, "pours"))
}

// Neither window has heard of the other's save, and the browser keeps the later one. Five seconds
// pass.
fn collide(earlier: BrowserTab, later: BrowserTab) {
  pass_on(later, earlier)
  wait(2s)
  pass_on(earlier, later)
  wait(3s)
  expect earlier.stored(:local, "pours") == later.stored(:local, "pours")
}

// Such as "3 2* 1", if card 2 is starred.
fn shown(tab: BrowserTab) -> Text {
  starred = tab.texts(css(".starred h3"))
  tab.texts(css(".pour h3"))
    .map(title => title.replace("Pour ", "") + (if starred.has(title) { "*" } else { "" }))
    .join(" ")
}

fn reload(tab: BrowserTab) {
  tab.reload()
  tab.click("Pours")
}

fn tug(tab: BrowserTab) {
  for label in ["Close the shelf", "Tug", "Pours"] { tab.click(label) }
}

// Ember has no blue beads, and Carnival has.
fn has_blue(tab: BrowserTab, number: Int) -> Bool {
  List
    .filled_by(40, k => tab.color_at(css("#pour-{number} canvas"), 77.0 + F64(k) * 3.0, 90.0))
    .any(color => color.b > color.r + 80)
}

test "two pours that end together leave two cards in both windows, each in its own colors" {
  set_time_limit(6m)
  (one, other) = open_both(saved_samples(2))
  for label in ["Close the shelf", "More", "Ember", "Pours"] { one.click(label) }
  for tab in [one, other] { tug(tab) }
  wait(39s)
  collide(one, other)
  for _ in 0..2 {
    for tab in [one, other] {
      expect shown(tab) == "4 3 2 1" and has_blue(tab, 3) and not has_blue(tab, 4)
      reload(tab)
    }
  }
}

test "stars and deletes that are saved together are all kept" {
  (one, other) = open_both(saved_samples(3))
  (earlier, later) = if each(true, false) { (one, other) } else { (other, one) }
  one.click("Star pour 1")
  other.click("Star pour 2")
  collide(earlier, later)
  expect shown(one) == "3 2* 1*" and shown(other) == "3 2* 1*"

  one.click("Delete pour 3")
  other.click("Star pour 1")
  collide(earlier, later)
  for tab in [one, other] {
    expect shown(tab) == "2* 1"
    reload(tab)
    expect shown(tab) == "2* 1"
  }
}
