// What the page tests share.
import test_tabs { BrowserTab, TestColor, css, open_blank_tab, wait }
import ./paint/color { Color }
import ./paint/plot { Plot }
import ./rules/bearing { Point }
import ./rules/moons { Moon }

// The stone doesn't spin for someone who asks for less motion, so it stays at 0°.
pub fn open_still() -> BrowserTab {
  tab = open_blank_tab()
  tab.set_reduced_motion(true)
  tab.set_frame_rate(10)
  tab.visit("/")
  settle()
  tab
}

// Gives the canvases time to be painted.
pub fn settle() { wait(200ms) }

pub fn graph(night: Int) -> Text { css(".night:nth-of-type({night + 1}) canvas") }

pub fn plot_of(tab: BrowserTab, moon: Moon, night: Int) -> Plot {
  box = tab.bounding_box(graph(night))
  Plot {
    size: Point { x: box.width, y: box.height },
    range: plot.range_for(moon.readings_on(night - 1)),
  }
}

pub fn legend(tab: BrowserTab) -> Text { tab.texts(css(".legend li:not(.curve)")).join(", ") }

pub fn is_like(pixel: TestColor, tint: Color) -> Bool {
  apart = Color { red: F64(pixel.r), green: F64(pixel.g), blue: F64(pixel.b) } - tint
  pixel.a > 40 and apart.red.abs() + apart.green.abs() + apart.blue.abs() < 75.0
}
