import test_tabs { css, role }
import ../hands {
  card, choose_picture, flow, open_card, open_four_walls, open_shelf_of, open_wall, press_offer,
  saved, shelf_names, shut_arm, turn_hydrant, write_name,
}
import ../pipes/samples { Sample }
import ../pipes/shapes { drawing_of, stroke }
import ./links
import ./shelf { Wall }

with test_tabs

test "every wall is on the shelf after a reload, and opening one doesn't move it" {
  set_time_limit(120s)
  expect shelf_names(open_wall(browser: "first visit")) == ["Splash*"]
  tab = open_four_walls()
  tab.reload()
  expect flow(tab) == 101 and shelf_names(tab) == ["Zoé*", "Whale", "Wall 1", "Splash"]
  open_card(tab, 2)
  expect flow(tab) == 75 and shelf_names(tab) == ["Zoé", "Whale", "Wall 1*", "Splash"]
}

test "a drawing that's already on the shelf opens, and isn't added again" {
  set_time_limit(120s)
  tab = open_four_walls()
  choose_picture(tab, "Whale")
  expect flow(tab) == 310 and shelf_names(tab) == ["Zoé", "Whale*", "Wall 1", "Splash"]
  turn_hydrant(tab)
  choose_picture(tab, "Whale")
  expect flow(tab) == 310 and shelf_names(tab) == ["Whale*", "Zoé", "Whale", "Wall 1", "Splash"]
  open_card(tab, 2)
  expect flow(tab) == 0
  for _ in 0..2 { tab.click("New wall") }
  expect shelf_names(tab) == ["Wall 2*", "Whale", "Zoé", "Whale", "Wall 1", "Splash"]
}

test "each wall has its own Undo and Redo, which outlast a visit to another" {
  set_time_limit(120s)
  tab = open_four_walls()
  tab.reload()
  open_card(tab, 2)
  tee = saved(tab)
  shut_arm(tab)
  expect flow(tab) == 37 and tab.is_visible("1 of 2")
  open_card(tab, 1)
  expect tab.is_disabled("Undo")
  turn_hydrant(tab)
  open_card(tab, 2)
  tab.click("Undo")
  expect flow(tab) == 75 and saved(tab) != tee
  tab.click("Undo")
  expect saved(tab) == tee and tab.is_disabled("Undo")
  open_card(tab, 1)
  expect flow(tab) == 0 and tab.is_disabled("Redo")
  tab.click("Undo")
  expect flow(tab) == 310
  open_card(tab, 2)
  for _ in 0..2 { tab.click("Redo") }
  expect flow(tab) == 37
}

test "opening a wall gives up a line under way, and ticks nothing off" {
  tab = open_wall()
  splash = saved(tab)
  choose_picture(tab, "Snail")
  hands.begin_drag(tab, [(800, 100), (1000, 100)])
  tab.press_in("My walls", "enter")
  tab.press_in("Splash", "enter")
  tab.pointer_up()
  expect saved(tab) == splash and tab.is_disabled("Undo") and tab.count(css(".quests .done")) == 0
}

test "a card's picture has its own wall's pipes" {
  tab = hands.open_empty_wall()
  hands.drag(tab, [(300, 200), (900, 200), (900, 400)])
  tab.click("New wall")
  tab.click("My walls")
  expect tab.attribute(card(1, "path:nth-of-type(2)"), "d") == "M300 200L900 200L900 400"
  expect tab.count(card(0, `path[d=""]`)) == 3
}

test "the shelf starts at the open wall's card, and the keys move among them" {
  tab = open_wall()
  for picture in ["Whale", "Snail"] { choose_picture(tab, picture) }
  open_card(tab, 1)
  tab.press_in("My walls", "enter")
  for (key, name) in [("up", "Snail"), ("end", "Splash"), ("right", "Splash"), ("left", "Whale")] {
    tab.press(key)
    expect tab.is_focused(role(:button, name))
  }

  tab.press("escape")
  expect tab.count(role(:dialog)) == 0 and tab.is_focused("My walls")
}

test "a copy is a wall of its own, with no Undo" {
  set_time_limit(120s)
  tab = open_four_walls()
  press_offer(tab, 2, "Copy")
  tee = saved(tab)
  expect flow(tab) == 75 and tab.is_disabled("Undo")
  expect shelf_names(tab) == ["Wall 2*", "Zoé", "Whale", "Wall 1", "Splash"]
  tab.click("Rub out")
  hands.tap(tab, 400, 480)
  expect saved(tab).strokes.size == 1
  open_card(tab, 3)
  expect saved(tab) == tee and tee.strokes.size == 2 and flow(tab) == 75
}

const full = "Your shelf is full. Throw a wall away first."

// None is empty, and the oldest is an unchanged Whale.
fn thirty_walls() -> List<Wall> {
  [Wall { name: "Whale", drawing: Sample.whale.drawing() }] + List.filled_by(29, number => {
    Wall { name: "W".repeat(20), drawing: drawing_of([stroke([(132, 612), (300 + number, 612)])]) }
  })
}

test "a full shelf refuses another wall, and the same one stays open" {
  set_time_limit(120s)
  tab = open_shelf_of(thirty_walls())
  before = shelf_names(tab)
  expect not tab.is_visible(full)
  match each("new", "copy", "picture", "link", "name") {
    "new" => tab.click("New wall")
    "copy" => {
      press_offer(tab, 29, "Copy")
      tab.click("Close")
    }
    "picture" => choose_picture(tab, "Snail")
    "link" => tab.visit("/#" + links.write(Wall { name: "Snail", drawing: Sample.snail.drawing() }))
    else => write_name(tab, "Al")
  }

  expect tab.is_visible(full) and shelf_names(tab) == before
}

test "a full shelf still opens a picture that it has, and throwing one away makes room" {
  tab = open_shelf_of(thirty_walls())
  choose_picture(tab, "Whale")
  expect flow(tab) == 310 and shelf_names(tab)[29] == "Whale*"
  hands.throw_card_away(tab, 5)
  tab.click("New wall")
  names = shelf_names(tab)
  expect names.size == 30 and names[0] == "Wall 1*" and not tab.is_visible(full)
}

test "a full shelf with the longest names fits a phone, either way up" {
  tab = open_shelf_of(thirty_walls())
  tab.click("My walls")
  for (width, height) in [(320, 568), (344, 740), (360, 740), (375, 667), (667, 375)] {
    tab.resize(width, height)
    box = tab.bounding_box(css(".shelf"))
    expect box.x >= 0.0 and box.x + box.width <= F64(width)
    expect box.y >= 0.0 and box.y + box.height <= F64(height)
    expect not tab.overflows_horizontally(css(".shelf, .cards > li, .offers > button"))
    expect tab.bounding_boxes(css(".offers > button"))
      .all(button => min(button.width, button.height) >= 40.0)
  }
}
