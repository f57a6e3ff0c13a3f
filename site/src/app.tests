import test_tabs { css, open_tab }

with test_tabs

test "the week begins with only the clock packed, and ends among boxes" {
  tab = open_tab("/")
  expect tab.texts(css(".carton")) == ["CLOCK"]
  tab.click("Sun")
  expect tab.count(css(".carton")) == 15 and tab.count(css(".bare-patch")) == 6
}
