import test_tabs { becomes_true, role, wait }
import ./hands { choose_picture, open_wall, saved_wall, write_name }

with test_tabs

const field = "What shall we write in pipe?"

test "a name is plumbed with a jet for each letter, on a wall of its own" {
  tab = open_wall()
  write_name(tab, "Zoë")
  expect tab.count(role(:dialog)) == 0 and tab.is_visible("3 of 3")
  expect saved_wall(tab).name == "Zoë" and tab.is_disabled("Undo")
}

test "a name that can't be plumbed is explained, and changes nothing" {
  tab = open_wall()
  tab.click("Write a name")
  tab.click("Plumb it")
  expect tab.is_visible("Type a name first.")
  tab.type(field, "R2")
  expect not tab.is_visible("Type a name first.")
  tab.click("Plumb it")
  expect tab.is_visible("There’s no pipe for “2”. Use A to Z, or draw it yourself!")
  tab.type(field, "Rumpelstiltskin")
  tab.click("Plumb it")
  expect tab.is_visible("Only 12 letters fit on the wall, and spaces count too.")
  tab.click("Cancel")
  expect tab.is_visible("6 of 6") and tab.is_disabled("Undo")
}

test "a name that only its spaces make too long is told that they count" {
  tab = open_wall()
  tab.click("Write a name")
  tab.type(field, "Mary Jane Ann")
  tab.click("Plumb it")
  expect tab.is_visible("Only 12 letters fit on the wall, and spaces count too.")
}

test "a picture can be chosen" {
  tab = open_wall()
  choose_picture(tab, "Whale")
  expect tab.is_visible("7 of 7") and saved_wall(tab).name == "Whale"
}

test "a photo of the wall can be saved" {
  tab = open_wall()
  wait(300ms)
  tab.click("Save a photo")
  expect becomes_true(5s, () => tab.downloads().size == 1)
  photo = tab.downloads()[0]
  expect photo.name == "fountain.png" and photo.body[1..4] == "PNG".bytes
}

test "the sound starts off, and can be turned on and off" {
  tab = open_wall()
  for state in ["false", "true", "false"] {
    expect tab.attribute("Sound", "aria-pressed") == state
    tab.click("Sound")
  }
}
