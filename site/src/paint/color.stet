// The canvases' colors. style.css repeats the ones that text has to match.
import ../rules/record { Verdict }

pub data Color { red: F64, green: F64, blue: F64 }
pub Color is vector

pub const space = rgb(7, 9, 20)
pub const starlight = rgb(226, 232, 255)
pub const sunlight = rgb(255, 214, 130)
pub const truth = rgb(205, 165, 255)
pub const rival = rgb(255, 138, 216)
pub const shadowed_rock = rgb(30, 31, 48)
pub const sunlit_rock = rgb(176, 164, 152)

pub table of(verdict: Verdict) -> Color {
  :fits       => rgb(104, 226, 174)
  :too_bright => rgb(255, 125, 112)
  :too_dim    => rgb(112, 176, 255)
}

pub fn rgb(red: u8, green: u8, blue: u8) -> Color {
  Color { red: F64(red), green: F64(green), blue: F64(blue) }
}

pub fn Color.mix(self, other: Color, share: F64) -> Color { self + (other - self) * share }

pub fn Color.css(self, opacity: F64 = 1.0) -> Text {
  "rgb({@red.round()} {@green.round()} {@blue.round()} / {opacity.to_fixed(3)})"
}
