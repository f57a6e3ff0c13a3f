import test_tabs { css, open_tab, wait }
import ../coverage/voices { Voice }
import ../helpers {
  FakeVoice, bake, expect_clear_speech, open_season, read_captions, set_coins, tonight, try_coins,
  with_loaves,
}

with test_tabs

test "Desmond's arrangements win all seven nights in the page, and the broadcast signs off" {
  tab = open_tab("/")
  for night in Night.all {
    tab.click("Hint")
    tab.click("Set it all up")
    bake(tab)
    expect tab.is_visible("She woke at the peak") and tab.count(css(".screen .rosette")) == 1
    tab.click(if night.next() is some(next) { "On to {next.day}" } else { "Sign off" })
  }

  expect tab.is_visible("Seven nights won, with 7 rosettes.") and tab.count(css(".jar")) == 1
  expect tab.texts(css(".scorecard dd"))[0] == "★ 139 mm"
  wait(40s)
  expect tab.is_visible("Good morning, Marjorie.") and tab.count(css(".jar")) == 7
  tab.click("Back to Monday")
  expect tonight(tab) == "Mon" and tab.is_visible("3 of 12")
}

test "the standings give each night's own loaf, and count only the rosettes" {
  tab = open_season(with_loaves([0, 1, 2, 3, 4, 5]))
  for step in ["Hint", "Set it all up", "Play", "Skip to the loaf", "Sign off"] { tab.click(step) }
  expect tab.is_visible("Seven nights won, with 3 rosettes.")
    and tab.count(css(".screen .rosette")) == 3
  expect tab.texts(css(".scorecard dd"))
    == ["★ 140 mm", "★ 139 mm", "138 mm", "137 mm", "136 mm", "135 mm", "★ 139 mm"]
  expect tab.texts(css(".report p"))[1..]
    == ["Your own: 6 wins and 2 rosettes.", "Still to be won without Desmond: Sunday."]
}

test "the standings count each night's tries, and name the nights that only Desmond has won" {
  set_time_limit(2m)
  (first, tab) = (open_tab("/"), open_tab("/"))
  try_coins(first, [2, 2, 3])
  set_coins(tab, [1, 4, 4])
  bake(tab)
  for night in Night.all[1..] {
    for step in ["On to {night.day}", "Hint", "Set it all up"] { tab.click(step) }
    bake(tab)
  }

  tab.click("Sign off")
  expect tab.texts(css(".scorecard dt"))
    == ["Monday · 2 tries"] + Night.all[1..].map(night => "{night.day} · 1 try")
  expect tab.texts(css(".report p")) == [
    "Seven nights won, with 6 rosettes.",
    "Your own: 1 win and 0 rosettes.",
    "Still to be won without Desmond: Tuesday, Wednesday, Thursday, Friday, Saturday, Sunday.",
  ]
}

test "the standings still count a try that was rubbed out" {
  set_time_limit(2m)
  tab = open_season(with_loaves([0; 7]))
  try_coins(tab, [])
  for step in ["Scorebook", "Rub out misses", "Rub out"] { tab.click(step) }
  expect tab.texts(css(".scorebook .name")) == ["Before the book"]
  for step in ["Hint", "Set it all up", "Play", "Skip to the loaf", "Sign off"] { tab.click(step) }
  expect tab.texts(css(".scorecard dt")).last() == "Sunday · 2 tries"
}

test "Desmond congratulates a player who has won every night, even if he has bettered one" {
  tab = open_season(with_loaves([0, 1, 2, 3, 4, 5, 6]))
  for step in ["Hint", "Set it all up", "Play", "Skip to the loaf", "Sign off"] { tab.click(step) }
  expect tab.texts(css(".scorecard dt"))[5..] == ["Saturday · 0 tries", "Sunday · 1 try"]
  expect tab.texts(css(".report p")) == [
    "Seven nights won, with 3 rosettes.",
    "Your own: 7 wins and 2 rosettes.",
    "“All seven, and all your own work. Congratulations.” — Desmond",
  ]
}

test "the voices wait for each other in the sign-off too" with Voice = FakeVoice {} {
  set_time_limit(2m)
  tab = open_season(with_loaves([0; 7]))
  for step in [
    "Hint", "Set it all up", "Play", "Skip to the loaf", "Spoken commentary", "Sign off",
  ] {
    tab.click(step)
  }

  seen = read_captions(tab, "Good morning, Marjorie.")
  wait(2s)
  expect Voice.heard.map(it => it.words) == farewell.map(it => it.words)
  expect_clear_speech(Voice.heard, seen)
}
