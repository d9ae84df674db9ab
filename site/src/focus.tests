// Where Tab goes on the whole page, and that what it reaches can be seen.
import test_tabs { BrowserTab, css, role, wait }
import ./helpers { card, default_shove, is_on_screen, open_page, open_shoved }

with test_tabs

// Whether what has the focus is on the screen, and clear of the card and of Shove!, unless it's in
// one.
fn shows_focus(tab: BrowserTab, height: Int) -> Bool {
  box = tab.bounding_box(css(":focus"))
  covers = tab.bounding_boxes(css(".note, .shove")).count(cover => box.overlaps(cover))
  is_on_screen(box, height) and covers == tab.count(css(".note :focus, .shove:focus"))
}

// Goes from the first of a list's buttons to the last, and back.
fn tab_through(tab: BrowserTab, list: Str, count: Int, height: Int) {
  for (key, end) in [("tab", "last"), ("shift+tab", "first")] {
    for _ in 1..count {
      expect shows_focus(tab, height)
      tab.press(key)
    }

    expect shows_focus(tab, height) and tab.is_focused(css("{list} li:{end}-child button"))
  }
}

test "Tab shows each of the tree's rows and the story's entries, clear of the card" {
  set_time_limit(5m)
  (width, height) = each((800, 600), (853, 533))
  tab = open_shoved(default_shove, width: width, height: height)
  tab.click("Skip to the end")
  tab.press_in("Alba ground finch †", "enter")
  tab_through(tab, ".tree", 29, height)
  tab.press_in(role(:tab, "Family tree"), "right")
  tab.focus(css(".story li:first-child button"))
  tab_through(tab, ".story", 98, height)
  expect card(tab)[0] == "Alba ground finch"
}

// Presses a key until the focus is on a target, and looks at every stop on the way.
fn walk_to(tab: BrowserTab, key: Str, target: Str, height: Int) {
  for _ in 0..40 {
    tab.press(key)
    wait(0.5s)
    expect shows_focus(tab, height)
    if tab.is_focused(target) { return }
  }

  panic("the focus never got there")
}

test "in any window, every stop of Tab and Shift+Tab is on the screen, with nothing over it" {
  set_time_limit(5m)
  (width, height) = each((320, 280), (320, 568), (800, 280), (932, 340))
  tab = open_page("/?heading=90&speed=120&spin=0")
  tab.resize(width, height)
  tab.focus("Shove!")
  walk_to(tab, "shift+tab", "Direction", height)
  walk_to(tab, "tab", "Shove!", height)
  tab.press("enter")
  tab.type("Time", "60")

  // The card that Enter opens mustn't cover that row either.
  walk_to(tab, "tab", "Brisa ground finch", height)
  tab.press("enter")
  wait(0.5s)
  expect card(tab)[0] == "Brisa ground finch" and shows_focus(tab, height)
  for sheet in ["Family tree", "Story", "Islands"] {
    tab.press_in(role(:tab, sheet), "enter")
    walk_to(tab, "shift+tab", css(".zoom"), height)
    walk_to(tab, "tab", css(".sheet :is(ol, tbody) > :last-child button"), height)
  }
}
