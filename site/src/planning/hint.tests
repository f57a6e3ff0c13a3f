import test_tabs { css, open_tab }

with test_tabs

test "Desmond's coins leave the utensils alone, and his help can be undone" {
  tab = open_tab("/")
  tab.press_in("Lay out a board", "enter")
  tab.click("Hint")
  tab.click("Stack my coins")
  expect tab.is_visible("3 of 12") and tab.is_visible("Utensil 1, a board")
  tab.click("Hint")
  tab.click("Set it all up")
  expect tab.is_visible("Utensil 1, a spoon")
  tab.click("Undo")
  expect tab.is_visible("Utensil 1, a board")
}

test "each tip names the number of coins in its night's solution" {
  night = each(Night.all)
  numbers = ["no", "one", "two", "three", "four", "five", "six", "seven", "eight", "nine"]
  expect tip(night).lower_ascii().contains("{numbers[solution(night).coins.size]} coins")
}
