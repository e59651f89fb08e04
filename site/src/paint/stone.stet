// The model: a flat slab with a beveled edge, lit from the left.
import browser
import random
import ../rules/bearing { Bearing, Point }
import ../rules/light { Glint }
import ../rules/shape { Facet, Shape }
import ./color { Color }
import ./ink { Pen }
import ./sky
import ./stage { Stage }

// The slab's top is its outline at this scale, and the bevel fills the rest.
const top_scale = 0.9

data Crater { center: Point, radius: F64 }

const craters: List<Crater> = scatter_craters()

// They go from large to small, and any that would overlap an earlier one is left out.
fn scatter_craters() -> List<Crater> {
  var rng = random.new(11), found = List<Crater>()
  for i in 0..70 {
    center = bearing.toward(360.0 * rng.float(), distance: 1500.0 + 7500.0 * rng.float().sqrt())
    radius = 110.0 + 1500.0 / (1.0 + F64(i) * 0.3)
    if found.all(other => (other.center - center).length() > other.radius + radius + 200.0) {
      found.push(Crater { center, radius })
    }
  }

  found
}

pub fn paint(pen: Pen, stage: Stage, model: Shape) {
  paint_shadow(pen, stage, model)
  ink.ring(pen, stage.center(), stage.radius(), color.starlight.css(opacity: 0.22), dash: 3.0)
  paint_slab(pen, stage, model)
  ink.disc(pen, stage.center(), 2.5, color.space.css(opacity: 0.7))
}

pub fn paint_slab(pen: Pen, stage: Stage, model: Shape) {
  ink.polygon(pen, stage.outline(model), color.shadowed_rock.css())
  for facet in model.facets { paint_bevel(pen, stage, facet) }
  paint_top(pen, stage, model)
}

fn paint_shadow(pen: Pen, stage: Stage, model: Shape) {
  corners = stage.outline(model)
  top = corners.min_by(corner => corner.y) else return
  bottom = corners.max_by(corner => corner.y) else return
  away = Point { x: stage.size.x, y: 0.0 }
  ink.polygon(pen, [top, top + away, bottom + away, bottom], color.rgb(2, 3, 9).css(opacity: 0.55))
}

fn bevel(stage: Stage, facet: Facet) -> List<Point> {
  [facet.start, facet.end, facet.end * top_scale, facet.start * top_scale].map(
    it => stage.place(it)
  )
}

fn paint_bevel(pen: Pen, stage: Stage, facet: Facet) {
  to_sun = (F64(facet.cut.facing - light.sun) + stage.turn).to_radians().cos()

  // A little starlight keeps the facets on the dark side apart.
  shade = color.shadowed_rock.mix(color.sunlit_rock, 0.1 + 0.07 * to_sun + 0.83 * max(to_sun, 0.0))
  ink.polygon(pen, bevel(stage, facet), shade.css())
}

fn paint_top(pen: Pen, stage: Stage, model: Shape) {
  pen.save()
  ink.trace_path(pen, model.facets.map(facet => stage.place(facet.start * top_scale)))
  near = color.shadowed_rock.mix(color.sunlit_rock, 0.62).css()
  far = color.shadowed_rock.mix(color.sunlit_rock, 0.2).css()
  ink.load_blend(pen, stage.in_sky(light.sun, 1.0), near, stage.in_sky(light.sun, -1.0), far)
  pen.fill()
  pen.clip()
  for crater in craters {
    paint_crater(pen, stage.place(crater.center), crater.radius * stage.scale())
  }

  pen.restore()
}

// The wall that's nearer the sun is in shadow, and the far one catches the light.
fn paint_crater(pen: Pen, center: Point, radius: F64) {
  across = Point { x: radius, y: 0.0 }
  (dark, pale) = (color.space.css(opacity: 0.5), color.sunlit_rock.css(opacity: 0.3))
  ink.ring(pen, center, radius, color.sunlit_rock.css(opacity: 0.1), width: radius * 0.25)
  ink.load_blend(pen, center - across, dark, center + across, pale)
  pen.fill()
}

// Lights up the facets that shine toward the telescope, each as strongly as it shines.
pub fn paint_glints(pen: Pen, stage: Stage, glints: [Glint], telescope: Bearing, tint: Color) {
  paint_beams(pen, stage, glints, telescope, tint)
  for glint in glints {
    ink.polygon(pen, bevel(stage, glint.facet), tint.css(opacity: 0.42 + 0.48 * strength(glint)))
  }

  for glint in glints {
    edge = [stage.place(glint.facet.start), stage.place(glint.facet.end)]
    ink.line(pen, edge, tint.css(), width: 1.5 + 3.0 * strength(glint))
  }
}

// The telescope is really very far off, so the beams are parallel.
fn paint_beams(pen: Pen, stage: Stage, glints: [Glint], telescope: Bearing, tint: Color) {
  heading = bearing.toward(F64(telescope))
  lens = stage.in_sky(telescope, sky.telescope_radii)
  pen.save()
  pen.global_composite_operation = :lighter
  ink.load_blend(pen, stage.center(), tint.css(opacity: 0.6), lens, tint.css(opacity: 0.0))
  for glint in glints {
    (start, end) = (stage.place(glint.facet.start), stage.place(glint.facet.end))
    beam = heading * (lens - start).dot(heading)
    ink.trace_path(pen, [start, end, end + heading * (lens - end).dot(heading), start + beam])
    pen.global_alpha = strength(glint)
    pen.fill()
  }

  pen.restore()
}

// From 0 to 1, where 1 is a facet that squarely faces both the sun and the telescope.
fn strength(glint: Glint) -> F64 { F64(glint.light) / F64(glint.facet.length * light.squarely) }
