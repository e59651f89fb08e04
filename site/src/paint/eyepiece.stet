// Two peepholes in the stage's corner, which show the asteroid and the model as the telescope does.
import browser
import ../rules/bearing { Point }
import ../rules/light
import ./color { Color }
import ./ink { Pen }
import ./stage { Stage }

pub fn paint(pen: Pen, stage: Stage, asteroid_brightness: Int, model_brightness: Int) {
  radius = (stage.radius() * 0.14).clamp(16.0, 30.0)
  right = Point { x: stage.size.x - radius - 14.0, y: radius + 12.0 }
  left = right - Point { x: 2.0 * radius + 14.0, y: 0.0 }
  paint_dot(pen, left, radius, "Asteroid", asteroid_brightness, color.starlight)
  paint_dot(pen, right, radius, "Model", model_brightness, color.sunlight)
}

fn paint_dot(pen: Pen, center: Point, radius: F64, name: Str, brightness: Int, tint: Color) {
  share = min(F64(brightness) / F64(light.full), 1.0)
  ink.disc(pen, center, radius, "black")
  ink.ring(pen, center, radius, color.starlight.css(opacity: 0.25))

  // The halo exaggerates the changes, which the eye would otherwise miss.
  ink.glow(pen, center, radius, tint, 0.15 + 0.85 * share * share)
  ink.disc(pen, center, radius * (0.03 + 0.1 * share), tint.css(opacity: 0.4 + 0.6 * share))
  caption = center + Point { x: 0.0, y: radius + 11.0 }
  ink.label(pen, name, caption, color.starlight.css(opacity: 0.65))
}
