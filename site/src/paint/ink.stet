// The few marks that every picture here is made of.
import browser
import math { tau }
import ../rules/bearing { Point }
import ./color { Color }

pub type Pen = CanvasRenderingContext2D

// Paints a canvas on each frame in which its size or its picture has changed. `paint` works in CSS
// pixels.
pub fn keep_painting<Picture: Equal + Owned>(
  canvas: HTMLCanvasElement,
  describe: fn() -> Picture,
  paint: fn(Pen, Point, Picture),
) {
  pen = canvas.get_context("2d") else return
  var painted: Picture? = none
  loop {
    size = Point { x: F64(canvas.client_width), y: F64(canvas.client_height) }
    picture = describe()
    if fit_to_screen(canvas, size) or painted != picture {
      pen.set_transform(window.device_pixel_ratio, 0, 0, window.device_pixel_ratio, 0, 0)
      pen.clear_rect(0, 0, size.x, size.y)
      if size.x > 0.0 and size.y > 0.0 { paint(pen, size, picture) }
      painted = picture
    }

    _ = await Window.next_frame()
  }
}

// Gives the canvas a pixel for each of the screen's, and returns whether that wiped it.
fn fit_to_screen(canvas: HTMLCanvasElement, size: Point) -> Bool {
  pixels = size * window.device_pixel_ratio
  if canvas.width == whole(pixels.x) and canvas.height == whole(pixels.y) { return false }
  canvas.width = whole(pixels.x)
  canvas.height = whole(pixels.y)
  true
}

fn whole(pixels: F64) -> Int { pixels.round().to_int_clamped(0, 16_384) }

pub fn trace_path(pen: Pen, points: [Point]) {
  pen.begin_path()
  for point in points { pen.line_to(point.x, point.y) }
}

pub fn polygon(pen: Pen, corners: [Point], fill: Str) {
  trace_path(pen, corners)
  pen.fill_style = fill
  pen.fill()
}

pub fn line(pen: Pen, points: [Point], stroke: Str, width: F64 = 1.0, dash: F64 = 0.0) {
  trace_path(pen, points)
  stroke_path(pen, stroke, width, dash)
}

// Dots are for a kept stone alone, so that it can be told apart without its color.
pub fn dotted_line(pen: Pen, points: [Point], stroke: Str) {
  trace_path(pen, points)
  pen.stroke_style = stroke
  pen.line_width = 2.75
  pen.line_cap = :round
  pen.set_line_dash([0.0, 6.0])
  pen.stroke()
}

pub fn disc(pen: Pen, center: Point, radius: F64, fill: Str) {
  trace_circle(pen, center, radius)
  pen.fill_style = fill
  pen.fill()
}

pub fn ring(pen: Pen, center: Point, radius: F64, stroke: Str, width: F64 = 1.0, dash: F64 = 0.0) {
  trace_circle(pen, center, radius)
  stroke_path(pen, stroke, width, dash)
}

// A soft light that fades to nothing at `radius`.
pub fn glow(pen: Pen, center: Point, radius: F64, tint: Color, opacity: F64) {
  fade = pen.create_radial_gradient(center.x, center.y, 0, center.x, center.y, radius)
  for stop in [0.0, 0.15, 0.35, 0.65, 1.0] {
    fade.add_color_stop(stop, tint.css(opacity: opacity * (1.0 - stop).powi(3)))
  }

  trace_circle(pen, center, radius)
  pen.fill_style = fade
  pen.fill()
}

pub fn label(pen: Pen, text: Str, at: Point, fill: Str, align: CanvasTextAlign = :center) {
  pen.font = "500 11px system-ui, sans-serif"
  pen.text_align = align
  pen.text_baseline = :middle
  pen.fill_style = fill
  pen.fill_text(text, at.x, at.y)
}

// Sets the pen to fill with a blend of two colors.
pub fn load_blend(pen: Pen, from: Point, first: Str, to: Point, last: Str) {
  blend = pen.create_linear_gradient(from.x, from.y, to.x, to.y)
  blend.add_color_stop(0, first)
  blend.add_color_stop(1, last)
  pen.fill_style = blend
}

fn trace_circle(pen: Pen, center: Point, radius: F64) {
  pen.begin_path()
  pen.arc(center.x, center.y, radius, 0, tau)
}

pub fn stroke_path(pen: Pen, stroke: Str, width: F64, dash: F64) {
  pen.stroke_style = stroke
  pen.line_width = width
  pen.line_cap = :round
  pen.line_join = :round
  pen.set_line_dash([dash, dash * 1.4])
  pen.stroke()
}
