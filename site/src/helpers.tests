// Steps that the page tests share.
import test_tabs { BrowserTab, css, open_tab, wait }

pub const hold_button = "Hold to pause the mail"

// Opens the page and plays a day's first tick. There's a frame for each tick, 20 to the second.
pub fn start_day(day: Str) -> BrowserTab {
  tab = open_tab("/")
  tab.set_frame_rate(20)
  tab.click(day)
  tab.click("Start {day}")
  wait(60ms)
  tab
}

pub fn hold_space(tab: BrowserTab, time: Duration) {
  tab.key_down("space")
  wait(time)
  tab.key_up("space")
}

// The replies, the time paused and the number that are late, as they show above the office.
pub fn figures(tab: BrowserTab) -> List<Text> { tab.texts(css(".figures dd")) }
