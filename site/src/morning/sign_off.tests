import test_tabs { css, open_tab, wait }
import ../helpers { bake, tonight }

with test_tabs

test "Desmond's arrangements win all seven nights in the page, and the broadcast signs off" {
  tab = open_tab("/")
  for night in Night.all {
    tab.click("Hint")
    tab.click("Set it all up")
    bake(tab)
    expect tab.is_visible("She woke at the peak") and tab.count(css(".screen .rosette")) == 1
    tab.click(if night.next() is some(next) { "On to {next.day}" } else { "Sign off" })
  }

  expect tab.is_visible("Seven nights won, with 7 rosettes.") and tab.count(css(".jar")) == 1
  expect tab.texts(css(".scorecard dd"))[0] == "★ 139 mm"
  wait(40s)
  expect tab.is_visible("Good morning, Marjorie.") and tab.count(css(".jar")) == 7
  tab.click("Back to Monday")
  expect tonight(tab) == "Mon" and tab.is_visible("3 of 12")
}
