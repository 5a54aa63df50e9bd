// How the page tests read the big picture.
import test_tabs { BrowserTab, TestColor, css, wait }

pub const trainers_vest = TestColor { r: 0xf5, g: 0xc3, b: 0x31, a: 255 }
pub const trainers_cap = TestColor { r: 0x3d, g: 0x6b, b: 0x58, a: 255 }
pub const mortarboard = TestColor { r: 0x23, g: 0x30, b: 0x4f, a: 255 }
pub const banner = TestColor { r: 0x24, g: 0x70, b: 0x5a, a: 255 }

// Reads the picture at a point that's given in centimeters, from the scene's near edge and up from
// the path. In a test's usual window the canvas is 1240 by 408, and a centimeter is 0.85 pixels.
pub fn color_now(tab: BrowserTab, along: F64, up: F64) -> TestColor {
  canvas = tab.bounding_box(css(".stage canvas"))
  scale = min(canvas.width / 760.0, canvas.height / 480.0)
  (x, y) = (canvas.width / 2.0 + along * scale, canvas.height - (162.0 + up) * scale)
  tab.color_at(css(".stage canvas"), x, y)
}

// This lets the picture settle first.
pub fn color_at(tab: BrowserTab, along: F64, up: F64) -> TestColor {
  wait(1500ms)
  color_now(tab, along, up)
}

pub fn choose_stop(tab: BrowserTab, position: Int) {
  tab.click(css(".call:nth-child({position + 1})"))
  wait(1500ms)
}

// The camera keeps a trainer who follows at one place, and on the side path he's higher up.
pub fn is_followed(tab: BrowserTab) -> Bool {
  [80.0, 115.0, 135.0, 155.0, 175.0, 195.0].any(up => color_now(tab, -334.0, up) == trainers_vest)
}

// At the finish, the banner ends 21 cm short of the middle of the picture.
pub fn is_met_at_the_finish(tab: BrowserTab) -> Bool {
  color_now(tab, -30.0, 250.0) == banner and color_now(tab, 29.0, 115.0) == trainers_vest
}
