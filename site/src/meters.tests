import test_tabs { css }
import ./hands { color, drag, meter, open_empty_wall, store_drawing, tallies, tap }
import ./pipes/drawing { Prick, Stroke }
import ./pipes/shapes { drawing_of, stroke }

with test_tabs

test "the meters count only the jets that run, and share out the water among them" {
  set_time_limit(120s)
  tab = open_empty_wall()
  expect meter(tab) == "0 mL a second" and tallies(tab) == ["0 of 0", "0 of 10"]

  drag(tab, [(70, 600), (1132, 612)])
  drag(tab, [(300, 200), (600, 200)])
  tap(tab, 400, 200)
  for _ in 0..3 { tap(tab, 732, 612) }
  drag(tab, [(732, 612), (732, 400)])
  tap(tab, 532, 612)
  drag(tab, [(532, 612), (532, 400)])

  // The gusher wets the flowers at 627, 730 and 833, and the pinprick the one at 524.
  expect meter(tab) == "359 mL a second" and tallies(tab) == ["2 of 3", "4 of 10"]
  [small, large] = tab.bounding_boxes(css(".shares i")) else panic("two jets are running")
  expect (large.width / small.width).is_near(325.0 / 34.0, 0.3)
  expect color(tab, 638, 651).r > 240 and color(tab, 946, 651).r < 100
}

test "a rainbow comes out only when the last flower is watered" {
  tab = open_empty_wall()
  for count in [9, 10] {
    pricks = List.filled_by(count, flower => Prick { along: 83 + 103 * flower, aim: -90 })
    bed = drawing_of([Stroke { ..stroke([(132, 612), (1162, 612)]), pricks }])
    store_drawing(tab, bed)
    expect (color(tab, 660, 147).r > 120) == (count == 10)
    expect tallies(tab)[1] == "{count} of 10"
  }
}
