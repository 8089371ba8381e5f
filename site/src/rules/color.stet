// Colors, written as in CSS: 0xRRGGBB.

pub type Color = i32 where 0 <= it <= 0xffffff

pub const paper: Color = 0xfffaef

pub fn red(color: Color) -> u8 { u8.wrap(color >> 16) }

pub fn green(color: Color) -> u8 { u8.wrap(color >> 8) }

pub fn blue(color: Color) -> u8 { u8.wrap(color) }

pub fn rgb(r: u8, g: u8, b: u8) -> Color { i32(r) * 0x10000 + i32(g) * 0x100 + b }

pub fn css(color: Color) -> Text { "#{color.hex(6)}" }

pub fn lightness(color: Color) -> Int { Int(red(color)) + green(color) + blue(color) }

pub const largest_difference = 3 * 255

pub type Difference = Int where 0 <= it <= largest_difference

// How unlike two colors are.
pub fn difference(a: Color, b: Color) -> Difference {
  claim (result == 0) == (a == b)
  claim result
    == (a / 0x10000 - b / 0x10000).abs()
      + (a / 0x100 % 0x100 - b / 0x100 % 0x100).abs()
      + (a % 0x100 - b % 0x100).abs()

  (Int(red(a)) - red(b)).abs() + (Int(green(a)) - green(b)).abs() + (Int(blue(a)) - blue(b)).abs()
}

// Scanned paper is never quite the sheet's color.
pub fn is_pale(color: Color) -> Bool { difference(color, paper) <= 60 }

expect difference(0x102030, 0x201031) == 33
expect css(rgb(0, 171, 5)) == "#00ab05"
