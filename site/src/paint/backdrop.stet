// The garden wall at dusk, with its string of lights and its flower bed.
import browser
import ../pipes/point { at }
import ../pipes/wall { ground, height, width }
import ./brush { Pen, disc, glow, line, scatter }

const brick_width = 80.0
const brick_height = 32.0

pub fn paint(pen: Pen) {
  bricks(pen)
  lights(pen)
  bed(pen)
}

fn bricks(pen: Pen) {
  pen.fill_style = "#131f31"
  pen.fill_rect(0, 0, width, height)
  for row in 0..21 {
    for column in 0..16 {
      shade = scatter(row * 31 + column)
      x = brick_width * (F64(column) - F64(row % 2) / 2.0)
      pen.fill_style = "hsl({222 - row} 36% {15.0 + 2.6 * shade + 0.12 * F64(row)}%)"
      pen.begin_path()
      pen.round_rect(
        x + 1.5,
        brick_height * F64(row) + 1.5,
        brick_width - 3.0,
        brick_height - 3.0,
        3,
      )
      pen.fill()
    }
  }
}

fn lights(pen: Pen) {
  wire = List.filled_by(121, step => {
    swag = F64(step % 40) / 40.0
    at(10.0 * F64(step), 6.0 + 130.0 * swag * (1.0 - swag))
  })

  line(pen, wire, 2.0, "#0a111c")
  for step in 4..120 by 8 {
    bulb = wire[step] + at(0.0, 10.0)
    glow(pen, bulb, 70.0, "255 190 110", 0.24)
    line(pen, [wire[step], bulb], 5.0, "#0a111c")
    disc(pen, bulb + at(0.0, 2.0), 5.0, "#ffe2a1")
  }
}

fn bed(pen: Pen) {
  for blade in 0..420 {
    root = at(width * scatter(blade + 1000), ground + 6.0)
    tip = root + at(12.0 * scatter(blade + 2000) - 6.0, -9.0 - 13.0 * scatter(blade + 3000))
    line(pen, [root, tip], 2.6, if blade % 3 == 0 { "#2f7a4d" } else { "#1f5a3c" })
  }

  pen.fill_style = "#1f5a3c"
  pen.fill_rect(0, ground, width, 10)
  pen.fill_style = "#2a1f1c"
  pen.fill_rect(0, ground + 10.0, width, height - ground)
  for pebble in 0..90 {
    middle = at(width * scatter(pebble + 4000), ground + 17.0 + 28.0 * scatter(pebble + 5000))
    disc(pen, middle, 1.2 + 2.2 * scatter(pebble + 6000), "#3d2e28")
  }
}
