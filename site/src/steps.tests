// Steps that the page tests share.
import test_tabs { BrowserTab, open_blank_tab, wait }

// Four frames a second is the fewest at which the race keeps real time.
pub fn open_page(address: Str, width: Int = 1200, height: Int = 800) -> BrowserTab {
  tab = open_blank_tab()
  tab.resize(width, height)
  tab.set_frame_rate(4)
  tab.visit(address)
  wait(500ms)
  tab
}

// Starts a race on road 7, and waits out the countdown.
pub fn start_race(width: Int = 1200, height: Int = 800) -> BrowserTab {
  tab = open_page("/?road=7", width: width, height: height)
  tab.click("Start the race")
  wait(3s)
  tab
}
