import test_tabs { css }
import ./hands { open_wall, tap }

with test_tabs

test "a thing is ticked off when it's done, and stays ticked" {
  tab = open_wall()
  ticked = css(".quests .done span:not(.sr-only)")
  expect tab.texts(ticked).is_empty()
  tap(tab, 320, 612)
  expect tab.texts(ticked) == ["Prick a pipe to open a jet"]
  tab.click("Undo")
  tab.reload()
  expect tab.texts(ticked) == ["Prick a pipe to open a jet"]
}
