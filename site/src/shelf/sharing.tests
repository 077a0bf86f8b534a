import test_tabs { BrowserTab, role }
import ../hands {
  all_stored, bad_link_words, blank_tab, drag, dry_jet_words, flow, open_card, open_four_walls,
  open_shelf_of, open_tee, open_wall, press_offer, reading_at, saved, saved_wall, shelf_names,
  shut_arm, tap,
}
import ../pipes/samples { Sample }
import ../pipes/shapes { fullest }

with test_tabs

// The link's path and fragment. It leaves the dialog open.
fn share(tab: BrowserTab, place: Int) -> Text {
  press_offer(tab, place, "Share")
  link = tab.value(role(:field))
  tab.click("Copy link")
  expect tab.copied() == link and tab.is_visible("Copied.")
  (site, some(fragment)) = link.cut('#') else panic("a link has a fragment")
  expect site.starts_with("http") and site.ends_with("/") and site.split('/').list().size == 4
  "/#{fragment}"
}

test "a wall that's sent is the friend's own, and a link that's cut short changes nothing" {
  set_time_limit(120s)
  mine = open_four_walls()
  open_card(mine, 2)
  shut_arm(mine)
  link = share(mine, 2)

  friend = open_wall(browser: "friend")
  friend.visit(link)
  expect shelf_names(friend) == ["Wall 1*", "Splash"] and flow(friend) == 37
  expect saved(friend) == saved(mine) and friend.address() == "/" and friend.is_disabled("Undo")
  tap(friend, 430, 612)
  friend.reload()
  expect flow(friend) == 75 and shelf_names(friend) == ["Wall 1*", "Splash"] and flow(mine) == 37
  friend.visit(link)
  expect flow(friend) == 37 and shelf_names(friend) == ["Wall 1*", "Wall 1", "Splash"]

  stored = all_stored(friend)
  expect not friend.is_visible(bad_link_words)
  friend.visit(link.first_bytes(link.size - 10))
  expect friend.is_visible(bad_link_words)
    and shelf_names(friend) == ["Wall 1*", "Wall 1", "Splash"]
  expect all_stored(friend) == stored
}

test "a shut valve on a wall that's sent still stops the pipe that's traced over it" {
  set_time_limit(120s)
  mine = open_tee()
  tap(mine, 400, 566)
  drag(mine, [(404, 606), (394, 308)])
  friend = blank_tab(browser: "friend")
  friend.visit(share(mine, 0))
  expect flow(friend) == 39 and reading_at(friend, 400, 400) == dry_jet_words
  tap(friend, 400, 566)
  expect flow(friend) == 75 and flow(mine) == 39
}

test "the fullest wall arrives exactly, even on a first visit" {
  set_time_limit(120s)
  sent = Wall { name: "Everything 🐳", drawing: fullest() }
  link = share(open_shelf_of([sent]), 0)
  friend = blank_tab(browser: "friend")
  friend.visit(link)
  expect saved_wall(friend) == sent and shelf_names(friend) == ["Everything 🐳*", "Splash"]
  expect open_wall(browser: "friend").is_visible("0 of 60")
}

test "a link that's pasted into an open page is followed, and Back doesn't follow it again" {
  tab = open_wall()
  link = "/#" + links.write(Wall { name: "Moby", drawing: Sample.whale.drawing() })
  tab.click("My walls")
  tab.visit(link)
  expect flow(tab) == 310 and tab.count(role(:dialog)) == 0
  hands.turn_hydrant(tab)
  tab.back()
  tab.forward()
  expect shelf_names(tab) == ["Moby*", "Splash"]
}

test "a link to a drawing that's already there opens that wall, under its own name" {
  tab = open_wall()
  splash = saved(tab)
  tab.click("New wall")
  tab.visit("/#" + links.write(Wall { name: "Theirs", drawing: splash }))
  expect shelf_names(tab) == ["Wall 1", "Splash*"]
}
