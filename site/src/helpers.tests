// Steps that the page tests share.
import test_tabs { BrowserTab, css, open_tab, wait }

pub fn map() -> Text { css("#map") }

// Every frame of a wait has to be painted, so these tests make do with few.
pub fn open_page(address: Str = "/") -> BrowserTab {
  tab = open_tab(address)
  tab.set_frame_rate(4)
  wait(1s)
  tab
}
