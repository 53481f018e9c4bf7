// What the tests of any screen may need.
import test_tabs { BrowserTab, css }

pub const warning = "Your changes couldn't be saved on this device."

// A test runs in a simulated browser, unless it asks for something that only Chromium can do.
// Measuring the page is one such thing.
pub fn move_to_chromium(tab: BrowserTab) { _ = tab.bounding_box(css("html")) }
