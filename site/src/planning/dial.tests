import test_tabs { css, open_tab }
import ../helpers { line, stack }

with test_tabs

test "coins set the time of the lift, and the chart shows when she could wake" {
  tab = open_tab("/")
  expect tab.texts(css(".figures dd")) == ["3:00", "4:05"]
  expect tab.has_text(css(".advice"), "Too soon")
  stack(tab, [3, 12])
  expect tab.texts(css(".figures dd")) == ["3:40", "4:05"]
  expect tab.has_text(css(".advice"), "A gentle knock")
  expect tab.attribute(css(".span"), "d") == "M220 46H260"
  expect tab.attribute(css(".peak-band"), "x") == "237"
}

test "the dial shows the stacks, and which way they topple the lid" {
  tab = open_tab("/")
  stack(tab, [3, 12])
  expect tab.texts(css(".stacked")) == ["×2", "×1"]
  expect tab.has_text(css(".topple"), "toward 2 o’clock")
  expect tab.attribute(css(".lean"), "transform") == "rotate(-27)"
}

test "more coins bend the chalk line, and a balanced lid has none" {
  tab = open_tab("/")

  // After 334 units on a circle of radius 2000 it has drifted 28 south, and on one of 500, 107.
  expect (line(tab, ".chalk")[89].y - 278.0).abs() < 2.0
  stack(tab, [3, 3, 3])
  expect (line(tab, ".chalk")[89].y - 357.0).abs() < 2.0
  stack(tab, [9, 9, 9, 9])
  expect line(tab, ".chalk").is_empty() and tab.has_text(css(".topple"), "won’t topple")
}

test "the coins run out at twelve" {
  tab = open_tab("/")
  stack(tab, [5; 11])
  expect tab.is_visible("12 of 12") and tab.is_disabled("Add a coin at 1 o’clock")
  tab.click("Take a coin from 3 o’clock")
  expect tab.texts(css(".stacked")) == ["×11"] and not tab.is_disabled("Add a coin at 1 o’clock")
}

test "clearing can be undone, and clearing twice is one step" {
  tab = open_tab("/")
  tab.click("Clear everything")
  tab.click("Clear everything")
  expect tab.is_visible("0 of 12")
  tab.click("Undo")
  expect tab.is_visible("1 of 12") and tab.is_disabled("Undo")
}
