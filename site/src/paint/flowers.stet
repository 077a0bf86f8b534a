import browser
import math { pi, tau }
import ../motion/garden { Garden, flower_x }
import ../pipes/point { Point, at, heading }
import ../pipes/wall { ground, width }
import ./brush { Pen, disc, stroke_path }

const petal_colors: List<Text> = ["#ff7eb0", "#ffd84d", "#b995ff", "#ff9557", "#fff3f0"]

// They stand at the front of the bed, so that they hide little of the plumbing.
pub fn paint(pen: Pen, bed: Garden, seconds: F64) {
  for number, growth in bed.growth {
    root = at(flower_x(number), ground + 40.0)
    sway = 4.0 * growth * (1.7 * seconds + 2.1 * F64(number)).sin()
    head = root + at(sway + 7.0 * (1.0 - growth), -22.0 - (34.0 + F64(number % 3) * 5.0) * growth)
    stem(pen, root, head, growth)
    blossom(pen, head, growth, petal_colors[number % petal_colors.size])
  }
}

fn stem(pen: Pen, root: Point, head: Point, growth: F64) {
  pen.begin_path()
  pen.move_to(root.x, root.y)
  pen.quadratic_curve_to(root.x - 2.0, head.y + 4.0, head.x, head.y)
  stroke_path(pen, 3.2, "#5cc46c")

  size = 5.0 + 6.0 * growth
  for side in [-1.0, 1.0] {
    pen.begin_path()
    pen.ellipse(root.x + side * size, root.y - 5.0 - size, size, size / 2.4, -0.6 * side, 0, tau)
    pen.fill_style = "#5cc46c"
    pen.fill()
  }
}

fn blossom(pen: Pen, head: Point, growth: F64, color: Str) {
  opening = (2.0 * growth - 1.0).clamp(0.0, 1.0)
  for petal in 0..6 {
    middle = head + heading(tau * F64(petal) / 6.0) * (10.0 * opening)
    disc(pen, middle, 4.0 + 2.6 * opening, color)
  }

  disc(pen, head, 5.2 * opening, "#8a4a12")
}

// A rainbow comes out when every flower is in bloom.
pub fn paint_rainbow(pen: Pen, bed: Garden) {
  strength = 2.0 * (bed.growth.min() else 0.0) - 1.0
  if strength <= 0.0 { return }
  pen.save()
  pen.global_composite_operation = :screen
  pen.line_cap = :butt
  for band, hue in [0, 28, 54, 125, 200, 235, 285] {
    pen.begin_path()
    pen.arc(width / 2.0 + 60.0, ground, 525.0 - 12.0 * F64(band), pi, tau)
    stroke_path(pen, 12.0, "hsl({hue} 100% 62% / {0.6 * strength})")
  }

  pen.restore()
}
