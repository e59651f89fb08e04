// How the page describes a reading.
import ../rules/bearing
import ../rules/light
import ../rules/record { Reading, Verdict }
import ../rules/shape { Shape }

// From here on, the sun is far enough to the side for a flat face to flash.
const wide_sidelight = 45

// A percentage as the page prints it.
type Figure = Decimal(1)

table phrase(verdict: Verdict) -> Str {
  :fits       => "fits"
  :too_bright => "is too bright"
  :too_dim    => "is too dim"
}

pub fn headline(reading: Reading, model: Shape) -> Text {
  "Night {reading.night + 1} at {reading.view.turn}°: your model {phrase(reading.judge(model))}"
}

pub fn figures(reading: Reading, model: Shape) -> Text {
  facets = light.glints(model, reading.view).size.with_noun("glowing facet", "glowing facets")
  side = if reading.judge(model) == :fits { "inside" } else { "outside" }
  remark = if is_close_call(reading, model) { ", just {side} the margin" } else { "" }
  "The telescope read {percent(reading.brightness)}% ± {percent(reading.margin)}."
    + " Yours gives {percent(light.brightness(model, reading.view))}%{remark}, from {facets}."
}

// Whether rounding makes the printed figures suggest the opposite verdict.
pub fn is_close_call(reading: Reading, model: Shape) -> Bool {
  miss = as_printed(light.brightness(model, reading.view)) - as_printed(reading.brightness)
  (miss.abs() <= as_printed(reading.margin)) != (reading.judge(model) == :fits)
}

pub fn advice(reading: Reading, model: Shape) -> Str {
  match reading.judge(model) {
    :fits => "Nothing needs mending here."
    :too_bright => "Try slicing off one end of the glow."
    :too_dim if light.glints(model, reading.view).is_empty() => {
      "Nothing faces both the sun and the telescope. Slice a face that does."
    }
    :too_dim if bearing.gap(light.sun, reading.view.telescope) >= wide_sidelight => {
      "Try a flat face across the middle of the glow, or ease back a slice at its end."
    }
    :too_dim => "Try easing back a slice at one end of the glow."
  }
}

fn percent(brightness: Int) -> Text { (100.0 * F64(brightness) / F64(light.full)).to_fixed(1) }

// This reads back the very digits that are printed, so it can't round a tie the other way.
fn as_printed(brightness: Int) -> Figure {
  Figure.read(percent(brightness)) else panic("a percentage has one decimal place")
}

expect percent(-1) == "-0.0" and as_printed(-1) == 0.0
