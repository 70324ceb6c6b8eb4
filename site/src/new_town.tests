// Starting again with a new town.
import test_tabs { css, role }
import ./player { build_district, open_riddle, saved_town }

with test_tabs

test "starting again warns that the old town won't be kept" {
  tab = open_riddle()
  tab.click("New town")
  expect tab.has_text(role(:dialog), "will be lost")
}

test "starting again asks first, and Undo brings the old town back" {
  tab = open_riddle()
  build_district(tab, "Let the children build")
  before = saved_town(tab)
  tab.click("New town")
  tab.click("Cancel")
  expect tab.texts(css(".story h2")) == ["The children"]
  tab.click("New town")
  tab.click("Start again")
  expect tab.texts(css(".story h2")) == ["Grandmother’s hamlet"]
  tab.click("Undo")
  expect saved_town(tab) == before
}
