// Helpers for page tests, which work in the wall's units.
import test_tabs { BrowserTab, TestColor, css, open_blank_tab, wait }
import ./pipes/drawing { Drawing }
import ./pipes/point { Point }
import ./shelf/save_format
import ./shelf/shelf { Wall }

pub const dry_jet_words = "Pinprick: nothing, as it has no open route to the hydrant."
pub const dry_pipe_words = "Medium pipe: dry, as it has no open route to the hydrant."
pub const shut_words = "Shut valve: nothing gets through. Tap it to open it."
pub const bridge_words = "Bridge: these pipes cross without sharing any water."
pub const bad_link_words = "That link isn't a wall that I can open."

// The water is held still, so that a test can read where a jet goes.
pub fn blank_tab(browser: Str = "tab") -> BrowserTab {
  tab = open_blank_tab(browser: browser)
  tab.set_reduced_motion(true)
  tab.set_frame_rate(10)
  tab.resize(1366, 768)
  tab
}

pub fn open_wall(browser: Str = "tab") -> BrowserTab {
  tab = blank_tab(browser: browser)
  tab.visit("/")
  tab
}

// A first visit, in a browser where the page saved this text before it had a shelf.
pub fn open_old_save(text: Str) -> BrowserTab {
  tab = blank_tab()
  tab.store(:local, "drawing", text)
  tab.visit("/")
  tab
}

pub fn open_empty_wall(browser: Str = "tab") -> BrowserTab {
  tab = open_wall(browser: browser)
  tab.click("New wall")
  tab
}

fn on_screen(tab: BrowserTab, x: Int, y: Int) -> (F64, F64) {
  scale = tab.bounding_box(css("canvas")).width / 1200.0
  (F64(x) * scale, F64(y) * scale)
}

pub fn point(tab: BrowserTab, x: Int, y: Int) {
  (left, top) = on_screen(tab, x, y)
  tab.point_at(css("canvas"), left, top)
}

// Presses at the first point and moves through the rest, without letting go.
pub fn begin_drag(tab: BrowserTab, path: [(Int, Int)]) {
  for index, (x, y) in path {
    point(tab, x, y)
    if index == 0 { tab.pointer_down() }
  }
}

pub fn drag(tab: BrowserTab, path: [(Int, Int)]) {
  begin_drag(tab, path)
  tab.pointer_up()
}

pub fn whole(place: Point) -> (Int, Int) {
  (place.x.round().to_int_clamped(), place.y.round().to_int_clamped())
}

pub fn tap(tab: BrowserTab, x: Int, y: Int) { drag(tab, [(x, y)]) }

pub fn color(tab: BrowserTab, x: Int, y: Int) -> TestColor {
  wait(300ms)
  (left, top) = on_screen(tab, x, y)
  tab.color_at(css("canvas"), left, top)
}

pub fn is_water(tab: BrowserTab, x: Int, y: Int) -> Bool {
  found = color(tab, x, y)
  found.b > 190 and found.g > 150
}

// `margin` is how much greener than red the paint has to be.
pub fn is_arch(tab: BrowserTab, x: Int, y: Int, margin: Int = 50) -> Bool {
  found = color(tab, x, y)
  found.g > found.r + margin and found.g > found.b
}

pub fn is_red(tab: BrowserTab, x: Int, y: Int) -> Bool {
  found = color(tab, x, y)
  found.r > 200 and found.g < 100
}

// It gives 75 mL a second.
pub fn draw_tee(tab: BrowserTab) {
  drag(tab, [(132, 612), (700, 612)])
  drag(tab, [(400, 612), (400, 300)])
  tap(tab, 400, 400)
  tap(tab, 600, 612)
}

pub fn open_tee(browser: Str = "tab") -> BrowserTab {
  tab = open_empty_wall(browser: browser)
  draw_tee(tab)
  tab
}

pub fn turn_hydrant(tab: BrowserTab) { tap(tab, 66, 560) }

pub fn choose_picture(tab: BrowserTab, picture: Str) {
  tab.click("Pictures")
  tab.click(picture)
}

pub fn write_name(tab: BrowserTab, name: Str) {
  tab.click("Write a name")
  tab.type("What shall we write in pipe?", name)
  tab.press("enter")
}

pub fn flow(tab: BrowserTab) -> Int {
  tab.texts(css(".total strong"))[0].to_int() else panic("the meter shows a number")
}

pub fn meter(tab: BrowserTab) -> Text { tab.texts(css(".total")).join("") }

// The jets that are running and then the flowers that are watered, each as in "1 of 2".
pub fn tallies(tab: BrowserTab) -> List<Text> { tab.texts(css(".meters dd")) }

pub fn reading_at(tab: BrowserTab, x: Int, y: Int) -> Text {
  point(tab, x, y)
  tab.texts(css(".reading")).join("")
}

// The number that follows a reading's colon. It's none for words such as "dry".
pub fn figure_in(reading: Str) -> Int? { (try reading.cut(':').1).trim().cut(' ').0.to_int() }

pub fn wall_key(tab: BrowserTab) -> Text {
  "wall/" + (tab.stored(:session, "open") else panic("no wall is open"))
}

pub fn saved_wall(tab: BrowserTab) -> Wall {
  save_format.read(tab.stored(:local, wall_key(tab)) else "") else panic("the wall isn't saved")
}

pub fn saved(tab: BrowserTab) -> Drawing { saved_wall(tab).drawing }

pub fn all_stored(tab: BrowserTab) -> List<Text?> {
  tab.stored_keys(:local).map(key => tab.stored(:local, key))
}

// Changes the open wall's drawing, as another tab would.
pub fn store_drawing(tab: BrowserTab, drawing: Drawing) {
  tab.store(:local, wall_key(tab), save_format.write(Wall { ..saved_wall(tab), drawing }))
}

// The shelf's helpers leave it closed, unless they say otherwise. A card is picked by its place.
pub fn card(place: Int, part: Str) -> Text { css(".cards > li:nth-child({place + 1}) {part}") }

// The names from newest to oldest, with a star after the open one's.
pub fn shelf_names(tab: BrowserTab) -> List<Text> {
  tab.click("My walls")
  var names = tab.texts(css(".cards strong"))
  for place, edit name in names {
    if tab.count(card(place, "[aria-current=true]")) == 1 { name.add("*") }
  }

  tab.click("Close")
  names
}

pub fn open_card(tab: BrowserTab, place: Int) {
  tab.click("My walls")
  tab.click(card(place, ".face"))
}

// From newest to oldest, they're Zoé, which is open, Whale, the tee as Wall 1, and Splash.
pub fn open_four_walls() -> BrowserTab {
  tab = open_tee()
  choose_picture(tab, "Whale")
  write_name(tab, " Zoé ")
  tab
}

// It leaves the tee with 37 mL.
pub fn shut_arm(tab: BrowserTab) {
  tab.click("Valve")
  tap(tab, 405, 612)
  tap(tab, 430, 612)
  tab.click("Draw")
}

// Opens the shelf, and presses one of a card's buttons.
pub fn press_offer(tab: BrowserTab, place: Int, offer: Str) {
  tab.click("My walls")
  tab.click(css(".cards > li:nth-child({place + 1}) .offers button", text: offer))
}

pub fn rename_card(tab: BrowserTab, place: Int, name: Str) {
  press_offer(tab, place, "Rename")
  tab.type("What shall we call this wall?", name)
  tab.press("enter")
  tab.click("Close")
}

pub fn throw_card_away(tab: BrowserTab, place: Int) {
  press_offer(tab, place, "Throw away")
  tab.click("Throw it away")
  tab.click("Close")
}

// A visit to a shelf that has these walls, oldest first.
pub fn open_shelf_of(walls: [Wall]) -> BrowserTab {
  tab = blank_tab()
  for place, kept in walls {
    tab.store(:local, "wall/{place + 1}", save_format.write(kept))
  }

  tab.visit("/")
  tab
}
