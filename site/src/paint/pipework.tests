import test_tabs { BrowserTab }
import ../hands { drag, is_arch, open_empty_wall, saved, whole }
import ../pipes/shapes { circle }

with test_tabs

// Reads the canvas all along the top of each bridge.
fn expect_whole_arches(tab: BrowserTab, fountain: Fountain) {
  for bridge in fountain.bridges {
    for offset in -18..=18 by 6 {
      (x, y) = whole(fountain.point_of(Spot { ..bridge.over, along: bridge.over.along + offset }))
      expect is_arch(tab, x, y)
    }
  }
}

test "the arch over a circle has none of its brass on it" {
  set_time_limit(120s)
  tab = open_empty_wall()
  drag(tab, circle(at(950.0, 300.0), 110.0).map(whole))
  drag(tab, [(900, 300), (780, 250)])
  hands.point(tab, 600, 200)
  fountain = Fountain(saved(tab))
  expect fountain.bridges.size == 1
  expect_whole_arches(tab, fountain)
}

test "a corner that touches a pipe gets a whole arch, and doesn't join it" {
  set_time_limit(120s)
  tab = open_empty_wall()
  drag(tab, [(300, 612), (300, 200)])
  drag(tab, [(200, 450), (300, 400), (200, 350)])
  hands.point(tab, 600, 200)
  fountain = Fountain(saved(tab))
  expect fountain.bridges.size == 1 and fountain.joins.is_empty()
  expect_whole_arches(tab, fountain)
  expect is_arch(tab, 317, 400)
}
