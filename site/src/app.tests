import test_tabs { TestColor, css, open_tab }

test "the sheet starts with patches along the top, and blank paper below" with test_tabs {
  tab = open_tab("/")
  expect tab.color_at(css("#picture"), 600.0, 61.0) == TestColor { r: 178, g: 122, b: 75, a: 255 }
  expect tab.color_at(css("#picture"), 600.0, 400.0) == TestColor { r: 255, g: 250, b: 239, a: 255 }
}
