// What's round the stone: the stars, the sun and the telescopes.
import browser
import random
import ../rules/bearing { Bearing, Point }
import ../rules/light
import ./color
import ./ink { Pen }
import ./stage { Stage }

// How many of the blank's radii the telescope is drawn from the axle.
pub const telescope_radii = 1.27

// The sun's own radius, in the blank's.
const sun_radii = 0.19

// A star's place is a share of the canvas's width and height.
data Star { place: Point, strength: F64 }

const stars: List<Star> = scatter_stars()

fn scatter_stars() -> List<Star> {
  var rng = random.new(7)
  List.filled_by(130, _ => Star {
    place: Point { x: rng.float(), y: rng.float() },
    strength: rng.float().powi(3),
  })
}

pub fn paint_backdrop(pen: Pen, stage: Stage, first_telescope: Bearing) {
  pen.fill_style = color.space.css()
  pen.fill_rect(0, 0, stage.size.x, stage.size.y)
  for star in stars {
    shine = color.starlight.css(opacity: 0.2 + 0.6 * star.strength)
    ink.disc(pen, star.place * stage.size, 0.5 + star.strength * 0.8, shine)
  }

  sun = Point { x: -0.05 * stage.radius(), y: stage.center().y }
  ink.glow(pen, sun, stage.size.x * 1.3, color.rgb(70, 84, 170), 0.55)
  ink.glow(pen, sun, stage.radius() * 1.3, color.sunlight, 0.75)
  ink.disc(pen, sun, stage.radius() * sun_radii, color.rgb(255, 244, 214).css())
  caption = sun_label(stage, first_telescope)
  ink.label(pen, "Sun", caption, color.rgb(255, 244, 214).css(), align: :left)
}

// Where the sun's label begins. The first night's telescope is just above the sun or just below it,
// so this takes the other side.
pub fn sun_label(stage: Stage, first_telescope: Bearing) -> Point {
  gap = stage.radius() * sun_radii + 12.0
  Point { x: 8.0, y: stage.center().y + if first_telescope > light.sun { gap } else { -gap } }
}

// Each night's telescope points at the stone, and has the night's number beside it.
pub fn paint_telescope(pen: Pen, stage: Stage, at: Bearing, night: Int, is_watching: Bool) {
  place = stage.in_sky(at, telescope_radii)
  shade = color.starlight.css(opacity: if is_watching { 1.0 } else { 0.45 })
  unit = telescope_scale(stage)

  pen.save()
  pen.translate(place.x, place.y)
  pen.rotate(F64(at).to_radians())
  pen.scale(unit, unit)
  pen.fill_style = shade
  for (width, top, height) in [(17.0, 9.0, 6.0), (13.0, -6.0, 13.5), (8.0, -15.0, 7.5)] {
    pen.fill_rect(-width / 2.0, top, width, height)
  }

  pen.restore()
  ink.label(pen, "Night {night + 1}", night_label(stage, at), shade)
}

// The middle of a telescope's label, which goes on the side that's away from the sun.
pub fn night_label(stage: Stage, at: Bearing) -> Point {
  aside = bearing.toward(F64(if 90 < at < 270 { at - 90 } else { at + 90 }), distance: 1.0)
  gap = 20.0 * telescope_scale(stage) + 14.0 * aside.x.abs()
  stage.in_sky(at, telescope_radii) + aside * gap
}

fn telescope_scale(stage: Stage) -> F64 { (stage.radius() / 190.0).clamp(0.7, 1.1) }
