// Two peepholes in the stage's corner, which show the asteroid and the model as the telescope does.
import browser
import ../rules/bearing { Point }
import ../rules/light
import ./color { Color }
import ./ink { Pen }
import ./stage { Stage }

// On a narrower stage, a row would reach a telescope's label, so one goes under the other.
const width_for_a_row = 400.0

pub data Eyepiece { center: Point, radius: F64 }

// The middle of its name.
pub fn Eyepiece.caption(self) -> Point { @center + Point { x: 0.0, y: @radius + 11.0 } }

// The asteroid's eyepiece, and the model's.
pub fn pair(stage: Stage) -> (Eyepiece, Eyepiece) {
  radius = (stage.radius() * 0.14).clamp(16.0, 30.0)
  corner = Eyepiece { center: Point { x: stage.size.x - radius - 14.0, y: radius + 12.0 }, radius }
  if stage.size.x < width_for_a_row {
    (corner, Eyepiece { center: corner.center + Point { x: 0.0, y: 2.0 * radius + 24.0 }, radius })
  } else {
    (Eyepiece { center: corner.center - Point { x: 2.0 * radius + 14.0, y: 0.0 }, radius }, corner)
  }
}

pub fn paint(pen: Pen, stage: Stage, asteroid_brightness: Int, model_brightness: Int) {
  (asteroid, model) = pair(stage)
  paint_dot(pen, asteroid, "Asteroid", asteroid_brightness, color.starlight)
  paint_dot(pen, model, "Model", model_brightness, color.sunlight)
}

fn paint_dot(pen: Pen, eyepiece: Eyepiece, name: Str, brightness: Int, tint: Color) {
  Eyepiece { center, radius } = eyepiece
  share = min(F64(brightness) / F64(light.full), 1.0)
  ink.disc(pen, center, radius, "black")
  ink.ring(pen, center, radius, color.starlight.css(opacity: 0.25))

  // The halo exaggerates the changes, which the eye would otherwise miss.
  ink.glow(pen, center, radius, tint, 0.15 + 0.85 * share * share)
  ink.disc(pen, center, radius * (0.03 + 0.1 * share), tint.css(opacity: 0.4 + 0.6 * share))
  ink.label(pen, name, eyepiece.caption(), color.starlight.css(opacity: 0.65))
}
