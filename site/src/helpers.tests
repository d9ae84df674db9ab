// Steps that the page tests share.
import test_tabs { BrowserTab, css, open_tab, wait }

pub fn map() -> Text { css("#map") }

// Every frame of a wait has to be painted, so these tests make do with few.
pub fn open_page(address: Str = "/") -> BrowserTab {
  tab = open_tab(address)
  tab.set_frame_rate(4)
  wait(1s)
  tab
}

// Aims with the sliders, and shoves.
pub fn shove(tab: BrowserTab, heading: Int, speed: Int, spin: Int = 0) {
  tab.type("Direction", "{heading}")
  tab.type("Speed", "{speed}")
  tab.type("Spin", "{spin}")
  tab.click("Shove!")
}

// Winds the timeline to a tick, and lets the camera come to rest.
pub fn wind_to(tab: BrowserTab, tick: Int) {
  tab.type("Time", "{tick}")
  wait(3s)
}
