import test_tabs { TestColor, open_tab, role }

test "the high street runs through the middle of its hamlet" with test_tabs {
  tab = open_tab("/")
  expect tab.color_at(role(:img, "High street"), 350.0, 260.0)
    == TestColor { r: 240, g: 222, b: 180, a: 255 }
}
