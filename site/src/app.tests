import test_tabs { css, open_tab }
import ./helpers { bake, night_tab, season_at, store_season, tonight, win_monday }

with test_tabs

test "the week begins with only the clock packed, and ends among boxes" {
  tab = open_tab("/")
  expect tab.texts(css(".carton")) == ["CLOCK"]
  store_season(tab, season_at(:sunday))
  tab.click(night_tab("Sun"))
  expect tab.count(css(".carton")) == 15 and tab.count(css(".bare-patch")) == 6
  expect tab.texts(css(".slot small")) == ["1 left", "packed", "1 left", "packed"]
}

test "a night opens when the one before is won, and a worse try doesn't close it" {
  tab = open_tab("/")
  bake(tab)
  expect tab.is_disabled(night_tab("Tue"))
  tab.click("Try again")
  win_monday(tab)
  tab.click("Rearrange")
  tab.click("Clear everything")
  bake(tab)
  tab.reload()
  expect tonight(tab) == "Tue" and tab.is_disabled(night_tab("Wed"))
  expect tab.count(css(".trophy[aria-label=peak]")) == 1
  expect tab.count(css(".trophy[aria-label=unbaked]")) == 6
}

test "the laws open and close" {
  tab = open_tab("/")
  tab.click("How to play")
  expect tab.has_text(css("dialog"), "within 8 minutes")
  expect tab.has_text(css("dialog"), "the faintest tap takes 36 minutes")
  expect tab.has_text(css("dialog"), "Study the Scorebook. It keeps 12 tries a night")
  expect tab.has_text(
    css("dialog"),
    "“Rub out misses” takes out the tries that left the pan silent",
  )
  tab.click("Quiet, please")
  expect tab.count(css("dialog")) == 0
}

test "clicking at random breaks nothing" {
  set_time_limit(3m)
  tab = open_tab("/")
  tab.set_frame_rate(4)
  tab.run_random_steps(60)
}
