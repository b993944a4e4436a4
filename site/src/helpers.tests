import test_tabs { BrowserTab, css, open_tab, wait }

// A page with twelve dancers and a bare pole. Ten frames a second are enough for a test.
pub fn bare_pole() -> BrowserTab {
  tab = open_tab("/")
  tab.set_frame_rate(10)
  begin_with(tab, 12)
  tab
}

pub fn begin_with(tab: BrowserTab, dancers: Int) {
  tab.click("New dance")
  tab.click("{dancers} dancers")
  wait(1s)
}

// Twelve dancers finish their first row in a third of a second, and another every two thirds.
pub fn dance_for(tab: BrowserTab, time: Duration) {
  tab.click("Dance")
  wait(time)
  tab.click("Pause")
}

pub fn tally(tab: BrowserTab) -> Text { tab.texts(css(".tally")).join("") }

pub fn crossings(tab: BrowserTab) -> List<Text> {
  tab.click("In order")
  tab.texts(css(".crossings li"))
}
