// Helpers for the page's tests.
import test_tabs { BrowserTab, open_tab }

// Opens the first night's garden number 1. Few frames make a long flight quick to test.
pub fn open_garden() -> BrowserTab {
  tab = open_tab("/")
  tab.set_frame_rate(4)
  tab
}
