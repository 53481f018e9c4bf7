// Presses that go to a place on the screen, as a finger's do, whatever happens to be there.
import test_tabs { BrowserTab, css, wait }

// It's in pixels from the window's top left corner.
pub data Spot { x: F64, y: F64 }

pub fn middle_of(tab: BrowserTab, target: Str) -> Spot {
  box = tab.bounding_box(target)
  Spot { x: box.x + box.width / 2.0, y: box.y + box.height / 2.0 }
}

pub fn point_to(tab: BrowserTab, spot: Spot) {
  page = tab.bounding_box(css("html"))
  tab.point_at(css("html"), spot.x - page.x, spot.y - page.y)
}

// The pause is long enough that the next press isn't half of a double click.
pub fn press_at(tab: BrowserTab, spot: Spot) {
  point_to(tab, spot)
  tab.pointer_down()
  tab.pointer_up()
  wait(600ms)
}
