import test_tabs { BrowserTab, css, role }
import ./hands { begin_drag, drag, open_empty_wall, saved, write_name }

with test_tabs

fn press_all(tab: BrowserTab, keys: [Str]) {
  for key in keys { tab.press(key) }
}

test "a fountain can be made with the keys alone" {
  tab = open_empty_wall()
  tab.focus(css("canvas"))
  press_all(tab, ["3", "space", "shift+right", "shift+right", "shift+up", "space", "enter"])
  [pipe] = saved(tab).strokes else panic("one pipe was drawn")
  expect pipe.bore == :fat and pipe.line.length() == 150 and tab.is_visible("1 of 1")
  tab.press("ctrl+z")
  expect tab.is_visible("0 of 0")
  tab.press("ctrl+shift+z")
  expect tab.is_visible("1 of 1")
}

test "a line that's left half drawn with the keys doesn't block the pointer" {
  tab = open_empty_wall()
  tab.focus(css("canvas"))
  press_all(tab, ["space", "shift+right"])
  drag(tab, [(400, 300), (900, 300)])
  expect saved(tab).strokes.map(stroke => stroke.line.length() / 100) == [5]
}

test "a thickness can be chosen partway through a line" {
  tab = open_empty_wall()
  tab.focus(css("canvas"))
  press_all(tab, ["space", "shift+right", "3", "shift+right", "space"])
  expect saved(tab).strokes.map(stroke => (stroke.bore, stroke.line.length())) == [(:fat, 100)]
}

test "Escape gives up a line, and Undo during one doesn't finish it" {
  tab = open_empty_wall()
  drag(tab, [(400, 300), (900, 300)])
  for (key, left) in [("escape", 1), ("ctrl+z", 0)] {
    begin_drag(tab, [(500, 300), (500, 100)])
    tab.press(key)
    tab.pointer_up()
    expect saved(tab).strokes.size == left
  }
}

test "help opens and closes, and typing a name doesn't change the tool" {
  tab = open_empty_wall()
  tab.press("?")
  expect tab.is_visible(role(:dialog, "How it works"))
  expect tab.has_text(css(".help"), "My walls is your shelf.")
  expect tab.has_text(css(".help"), "Choose mL or Cups")
  expect tab.has_text(css(".help"), "A cup is 250 mL.")
  tab.click("Got it")
  write_name(tab, "vera")
  expect tab.attribute("Draw", "aria-pressed") == "true"
  tab.press("v")
  expect tab.attribute("Valve", "aria-pressed") == "true"
}
