// Small shapes that the other painters share.
import browser
import math { tau }
import ../pipes/point { Point }

pub type Pen = CanvasRenderingContext2D

pub fn trace_line(pen: Pen, points: [Point]) {
  for index, point in points {
    if index == 0 { pen.move_to(point.x, point.y) } else { pen.line_to(point.x, point.y) }
  }
}

pub fn stroke_path(pen: Pen, width: F64, color: Str) {
  pen.line_width = width
  pen.stroke_style = color
  pen.stroke()
}

pub fn line(pen: Pen, points: [Point], width: F64, color: Str) {
  pen.begin_path()
  trace_line(pen, points)
  stroke_path(pen, width, color)
}

pub fn disc(pen: Pen, middle: Point, radius: F64, color: Str) {
  pen.begin_path()
  pen.arc(middle.x, middle.y, radius, 0, tau)
  pen.fill_style = color
  pen.fill()
}

pub fn ring(pen: Pen, middle: Point, radius: F64, width: F64, color: Str) {
  pen.begin_path()
  pen.arc(middle.x, middle.y, radius, 0, tau)
  stroke_path(pen, width, color)
}

// A light that fades to nothing at its edge. `rgb` is three numbers, as in "255 200 120".
pub fn glow(pen: Pen, middle: Point, radius: F64, rgb: Str, strength: F64) {
  light = pen.create_radial_gradient(middle.x, middle.y, 0, middle.x, middle.y, radius)
  light.add_color_stop(0, "rgb({rgb} / {strength})")
  light.add_color_stop(0.4, "rgb({rgb} / {strength / 3.0})")
  light.add_color_stop(1, "rgb({rgb} / 0)")
  pen.fill_style = light
  pen.fill_rect(middle.x - radius, middle.y - radius, 2.0 * radius, 2.0 * radius)
}

// A number from 0 to 1 that looks random, and is always the same for the same seed.
pub fn scatter(seed: Int) -> F64 { ((F64(seed) * 12.9898).sin() * 43758.5453).floor_mod(1.0) }
