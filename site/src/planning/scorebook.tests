import test_tabs { BrowserTab, css, in_row, open_tab, wait }
import ../helpers {
  add_coins, bake, bare, is_uncovered, leave_morning, line, night_tab, open_save, open_season,
  read_book, scores, set_coins, store_season, stored_season, tonight, try_coins, with_tries,
}
import ../pictures/svg { points }
import ../rules/arrangement { Plan }
import ../rules/coins { Hour, hours }
import ../rules/pieces { Piece }
import ../rules/roll
import ../rules/solutions { solution }

with test_tabs

fn has_track_of(tab: BrowserTab, coins: List<Hour>) -> Bool {
  poses = roll.run(bare(coins)).poses
  tab.attribute(css(".track"), "points") == points(poses.map(it => it.at))
}

test "misses are listed newest first, and the nearest is the best" {
  set_time_limit(2m)
  tab = open_tab("/")
  tab.click("Scorebook")
  expect tab.is_visible("No tries yet. Press Play to enter one.")
  tab.click("Scorebook")
  try_coins(tab, [3, 3, 3])
  try_coins(tab, [3, 3])
  try_coins(tab, [2, 2, 2])
  try_coins(tab, [])
  expect read_book(tab) == [
    "Try 4, 0, none, 8:00, 235 minutes late, 40 mm, Never left the bowl",
    "Try 3, 3, none, 8:00, 235 minutes late, 40 mm, Missed by 86 cm",
    "Try 2, Best, Your own best, 2, none, 8:00, 235 minutes late, 40 mm, Missed by 43 cm",
    "Try 1, 3, none, 8:00, 235 minutes late, 40 mm, Missed by 118 cm",
  ]
}

test "a tie, another look and a stop leave the best alone, and a reload keeps a new one" {
  set_time_limit(2m)
  tab = open_tab("/")
  tab.set_frame_rate(4)
  try_coins(tab, [3, 3, 4])
  try_coins(tab, [2, 2, 2, 2])
  expect has_track_of(tab, [2, 2, 2, 2])
  try_coins(tab, [4, 3, 3])
  set_coins(tab, [2, 2, 2, 3])
  for step in ["Play", "The roll"] { tab.click(step) }
  wait(1s)
  tab.click("Stop and rearrange")
  expect has_track_of(tab, [3, 3, 4])
  expect read_book(tab) == [
    "Try 2, 4, 74%, 4:10, 5 minutes late, 135 mm",
    "Try 1, Best, Your own best, 3, 25%, 4:10, 5 minutes late, 135 mm",
  ]

  for step in ["Play", "Replay"] { tab.click(step) }
  tab.reload()
  tab.click(night_tab("Mon"))
  expect read_book(tab)[0] == "Try 3, Best, Your own best, 4, 76%, 4:09, 4 minutes late, 136 mm"
  expect has_track_of(tab, [2, 2, 2, 3])
}

fn open_monday(plans: [Plan]) -> BrowserTab {
  tab = open_season(with_tries(plans))
  tab.click(night_tab("Mon"))
  tab
}

const three_wins: List<Plan> = [
  Plan { coins: [3, 3, 4] },
  Plan { coins: [2, 2, 2, 2] },
  Plan { coins: [2, 2, 2, 3] },
]

const lone_coins = hours.map(hour => Plan { coins: [hour] })

test "Watch leaves the arrangement alone, and setting an entry up is one step of Undo" {
  set_time_limit(2m)
  tab = open_monday(three_wins)
  set_coins(tab, [6])
  for step in ["Scorebook", in_row("Try 1", "Watch"), "Skip to the loaf"] { tab.click(step) }
  expect scores(tab) == ["3:40", "25%", "4:10", "4:05", "135 mm"]
  leave_morning(tab)
  expect tab.is_visible("1 of 12") and tab.is_visible("Take a coin from 6 o’clock")
  expect read_book(tab).size == 3

  for step in ["Scorebook", in_row("Try 2", "Set it up again")] { tab.click(step) }
  expect tab.texts(css(".stacked")) == ["×4"] and tab.is_visible("Take a coin from 2 o’clock")
  tab.click("Undo")
  expect tab.is_visible("1 of 12") and tab.is_visible("Take a coin from 6 o’clock")
}

test "a chosen track stays in the flour, until an old try is played or a new one counts" {
  set_time_limit(2m)
  tab = open_monday(three_wins)
  expect has_track_of(tab, [2, 2, 2, 3])
  for step in ["Scorebook", "Try 2"] { tab.click(step) }
  expect tab.texts(css(".scorebook [aria-pressed=true]")) == ["Try 2"]
  tab.click("Scorebook")
  set_coins(tab, [3, 3, 4])
  expect has_track_of(tab, [2, 2, 2, 2])
  tab.reload()
  expect tonight(tab) == "Tue" and line(tab, ".track").is_empty()
  tab.click(night_tab("Mon"))
  expect has_track_of(tab, [2, 2, 2, 2])
  for step in ["Play", "Stop and rearrange"] { tab.click(step) }
  expect has_track_of(tab, [3, 3, 4])
  try_coins(tab, [6])
  expect has_track_of(tab, [6])
}

test "Hint's solution is Desmond's, whatever else is on the floor, until it's nudged" {
  set_time_limit(2m)
  tab = open_tab("/")
  for step in ["Hint", "Set it all up", "Play", "Skip to the loaf", "Rearrange"] { tab.click(step) }
  expect tab.count(css(".trophy .rosette")) == 1 and tab.is_enabled(night_tab("Tue"))

  var season = stored_season(tab)
  season.plans[:monday].pieces.push(Piece { utensil: :towel, x: 400, y: 100 })
  store_season(tab, season)
  bake(tab)
  leave_morning(tab)
  tab.press_in("Utensil 2, a tea towel", "backspace")
  tab.press_in("Utensil 1, a spoon", "right")
  bake(tab)
  leave_morning(tab)
  expect read_book(tab) == [
    "Try 3, Your own best, 3, 38%, 4:04, 1 minute early, 139 mm",
    "Try 2, Desmond’s, 3, 38%, 4:04, 1 minute early, 139 mm",
    "Try 1, Best, Desmond’s, 3, 38%, 4:04, 1 minute early, 139 mm",
  ]

  for step in ["Scorebook", in_row("Try 2", "Set it up again")] { tab.click(step) }
  expect tab.attribute(css("#piece-1"), "transform") == "translate(745,535) rotate(270)"
  expect tab.attribute(css("#piece-2"), "transform") == "translate(400,100) rotate(0)"
}

fn open_full_book(width: Int, height: Int) -> BrowserTab {
  tab = open_monday([three_wins[0], solution(:monday).plan()] + lone_coins)
  tab.resize(width, height)
  tab
}

test "a try that was pushed out is entered afresh, and a phone reaches every entry" {
  set_time_limit(2m)
  tab = open_full_book(390, 800)
  try_coins(tab, [1])
  expect read_book(tab)[0] == "Try 15, 1, none, 8:00, 235 minutes late, 40 mm, Missed by 344 cm"
  tab.click("Scorebook")
  names = [15, 14, 13, 12, 11, 10, 9, 8, 7, 6, 2, 1].map(number => "Try {number}")
  expect tab.texts(css(".name")) == names and not tab.overflows_horizontally(css("html"))
  for name in names {
    tab.click(name)
    expect tab.attribute(name, "aria-pressed") == "true" and is_uncovered(tab, name)
  }

  tab.click(css("tbody tr:last-child button", text: "Set it up again"))
  expect tab.is_visible("3 of 12") and is_uncovered(tab, css(".dial"))
}

test "on a laptop, a full book leaves the kitchen its size and Play in sight" {
  set_time_limit(2m)
  tab = open_full_book(1366, 768)
  add_coins(tab, [3, 3])
  for step in ["Lay out a spoon", "Scorebook", "Try 1"] {
    tab.click(step)
    (kitchen, play) = (tab.bounding_box(css(".screen")), tab.bounding_box("Play"))

    // It was this wide before there was a book.
    expect kitchen.width.round() == 942.0 and tab.bounding_box(css("h1")).y >= 0.0
    expect play.y + play.height <= 768.0
  }
}

test "two tabs share the book, even when both are on air at once" {
  set_time_limit(2m)
  (first, second) = (open_tab("/"), open_tab("/"))
  set_coins(first, [2, 2, 3])
  first.click("Play")
  set_coins(second, [1, 4, 4])
  second.click("Play")
  for tab in [first, second] {
    tab.click("Skip to the loaf")
    leave_morning(tab)
  }

  // Now they both play the same arrangement.
  set_coins(first, [3, 3])
  for step in ["Play", "Skip to the loaf", "Try again"] {
    for tab in [first, second] { tab.click(step) }
  }

  for tab in [first, second] {
    expect read_book(tab) == [
      "Try 3, 2, none, 8:00, 235 minutes late, 40 mm, Missed by 43 cm",
      "Try 2, Best, Your own best, 3, 31%, 4:07, 2 minutes late, 138 mm",
      "Try 1, 3, 75%, 3:50, 15 minutes early, 97 mm",
    ]
  }
}

test "watching adds nothing, even if another tab pushes the entry out meanwhile" {
  set_time_limit(2m)
  tab = open_monday(three_wins)
  for step in ["Scorebook", in_row("Try 2", "Watch")] { tab.click(step) }
  store_season(tab, with_tries(three_wins + lone_coins))
  for step in ["Skip to the loaf", "Rearrange", "Scorebook"] { tab.click(step) }
  expect tab.is_visible("15 tries") and not tab.is_visible("Try 2")
}

test "a loaf that was saved before the book is its oldest entry, and has to be beaten" {
  set_time_limit(2m)
  tab = open_save(
    `{"best":[["monday",{"minutes_late":3}]],"plans":[["monday",{"coins":[2,2,2,3],"pieces":[]}]]}`
  )
  expect tonight(tab) == "Tue" and read_book(tab) == []
  tab.click(night_tab("Mon"))
  expect read_book(tab)
    == ["Before the book, Best, Your own best, –, –, 4:08, 3 minutes late, 137 mm"]
  tab.click("Scorebook")
  expect tab.count(css("tbody button")) == 0 and line(tab, ".track").is_empty()

  bake(tab)
  leave_morning(tab)
  expect read_book(tab)[0] == "Try 1, 4, 76%, 4:09, 4 minutes late, 136 mm"
  try_coins(tab, [1, 4, 4])
  expect read_book(tab) == [
    "Try 2, Best, Your own best, 3, 31%, 4:07, 2 minutes late, 138 mm",
    "Try 1, 4, 76%, 4:09, 4 minutes late, 136 mm",
    "Before the book, –, –, 4:08, 3 minutes late, 137 mm",
  ]
  expect tab.attribute(css(".trophy .crust"), "d")?.starts_with("M0 -138C") == true
}

fn names(tab: BrowserTab) -> List<Text> { tab.texts(css(".scorebook .name")) }

// Presses the button in the open book, and agrees to this question.
fn rub_out(tab: BrowserTab, question: Str) {
  tab.click("Rub out misses")
  expect tab.is_visible(question)
  tab.click("Rub out")
}

test "rubbing out asks first, is saved, and makes a miss a new try again" {
  set_time_limit(2m)
  tab = open_tab("/")
  tab.click("Scorebook")
  expect tab.is_disabled("Rub out misses")
  tab.click("Scorebook")
  plays: List<List<Int>> = [[3, 3, 4], [3, 3, 3], [2, 2, 3], [3, 3], []]
  for coins in plays { try_coins(tab, coins) }
  saved_before = tab.stored(:local, "season")
  for step in ["Scorebook", "Rub out misses"] { tab.click(step) }
  expect tab.is_visible("Rub out 3 misses?") and tab.is_visible("This can’t be undone.")
  tab.click("Cancel")
  expect names(tab).size == 5 and tab.stored(:local, "season") == saved_before

  rub_out(tab, "Rub out 3 misses?")
  for is_reloaded in [false, true] {
    if is_reloaded {
      tab.reload()
      for step in [night_tab("Mon"), "Scorebook"] { tab.click(step) }
    }

    expect tab.is_visible("5 tries") and tab.is_disabled("Rub out misses")
    expect has_track_of(tab, [2, 2, 3])
    tab.click("Scorebook")
    expect read_book(tab) == [
      "Try 3, 3, 75%, 3:50, 15 minutes early, 97 mm",
      "Try 1, Best, Your own best, 3, 25%, 4:10, 5 minutes late, 135 mm",
    ]
  }

  set_coins(tab, [3, 3])
  tab.set_frame_rate(4)
  tab.click("Play")
  wait(7500ms)
  expect tab.is_visible("This is try 6. The best so far is try 1, 5 minutes late.")
  for step in ["Skip to the loaf", "Try again", "Scorebook"] { tab.click(step) }
  expect names(tab) == ["Try 6", "Try 3", "Try 1"] and tab.is_visible("Missed by 43 cm")
}

test "rubbing out leaves the chosen try, the arrangement and its Undo alone" {
  set_time_limit(2m)
  tab = open_monday(three_wins[..2] + [Plan { coins: [2, 2, 2] }])
  set_coins(tab, [6])
  for step in ["Scorebook", "Try 1"] { tab.click(step) }
  rub_out(tab, "Rub out 1 miss?")
  expect names(tab) == ["Try 2", "Try 1"] and has_track_of(tab, [3, 3, 4])
  tab.click("Scorebook")
  expect tab.is_visible("1 of 12") and tab.is_visible("Take a coin from 6 o’clock")
  tab.click("Undo")
  expect tab.is_visible("0 of 12") and read_book(tab).size == 2
}

test "on a phone, rubbing out a full book leaves the tries that rang the pan" {
  set_time_limit(2m)
  tab = open_monday([three_wins[0]] + lone_coins)
  tab.resize(390, 800)
  tab.click("Scorebook")
  expect names(tab) == [13, 12, 11, 10, 9, 8, 7, 6, 5, 4, 3, 1].map(number => "Try {number}")
  expect is_uncovered(tab, "Rub out misses")
  rub_out(tab, "Rub out 10 misses?")
  expect names(tab) == ["Try 4", "Try 1"] and is_uncovered(tab, "Try 4")
  tab.click("Scorebook")
  expect read_book(tab)[0] == "Try 4, 1, 78%, 3:08, 57 minutes early, 76 mm"
  try_coins(tab, [2, 2, 2])
  tab.click("Scorebook")
  expect names(tab) == ["Try 14", "Try 4", "Try 1"]
}

const win_and_miss: List<Plan> = [Plan { coins: [3, 3, 4] }, Plan { coins: [3, 3, 3] }]

test "rubbing out shows in another tab, and changes no other night" {
  set_time_limit(2m)
  first = open_season(with_tries(win_and_miss))
  for hour in [2, 3] { try_coins(first, [hour]) }
  second = open_tab("/")
  for tab in [first, second] {
    for step in [night_tab("Mon"), "Scorebook"] { tab.click(step) }
  }

  rub_out(first, "Rub out 1 miss?")
  for tab in [first, second] {
    expect names(tab) == ["Try 1"] and tab.is_disabled("Rub out misses")
    tab.click(night_tab("Tue"))
    expect tab.texts(css(".scorebook b")) == ["Missed by 331 cm", "Missed by 410 cm"]
  }
}

test "with only a loaf from before the book left, the flour is clean" {
  set_time_limit(2m)
  tab = open_save(`{"best":[["monday",{"minutes_late":3}]],"plans":[]}`)
  tab.click(night_tab("Mon"))
  try_coins(tab, [3, 3, 3])
  tab.click("Scorebook")
  rub_out(tab, "Rub out 1 miss?")
  expect names(tab) == ["Before the book"] and tab.is_visible("137 mm")
  expect tab.is_visible("1 try") and line(tab, ".track").is_empty()
}

test "the question names a miss that stays as a best" {
  set_time_limit(2m)
  (first, left, honor): (List<Plan>, List<Text>, Text) = each(
    ([Plan {}], ["Try 2"], "the night’s best"),
    ([solution(:monday).plan()], ["Try 2", "Try 1"], "your own best"),
  )
  tab = open_monday(first + [Plan { coins: [3, 3] }, Plan { coins: [3, 3, 3] }])
  for step in ["Scorebook", "Rub out misses"] { tab.click(step) }
  expect tab.is_visible("Rub out {(3 - left.size).with_noun("miss", "misses")}?")
  expect tab.is_visible("This can’t be undone. Try 2 missed too, but it stays as {honor}.")
  tab.click("Rub out")
  expect names(tab) == left and has_track_of(tab, [3, 3]) and tab.is_disabled("Rub out misses")
}

test "the keyboard reaches the button, and keeps its place in the book" {
  set_time_limit(2m)
  tab = open_monday(win_and_miss)
  tab.press_in("Scorebook", "enter")
  tab.press("tab")
  expect tab.is_focused("Rub out misses")
  for key in ["enter", "escape"] { tab.press(key) }
  expect names(tab) == ["Try 2", "Try 1"] and tab.is_focused("Rub out misses")
  tab.press("enter")
  tab.press_in("Rub out", "enter")
  expect names(tab) == ["Try 1"] and tab.is_focused(css(".scorebook h2"))
}

test "tries that are entered while two tabs are asking aren't rubbed out" {
  set_time_limit(2m)
  asking = [open_monday(win_and_miss), open_tab("/")]
  for tab in asking {
    for step in [night_tab("Mon"), "Scorebook", "Rub out misses"] { tab.click(step) }
  }

  playing = open_tab("/")
  playing.click(night_tab("Mon"))
  try_coins(playing, [2, 2, 3])
  try_coins(playing, [3, 3])
  for tab in asking {
    expect tab.is_visible("Rub out 1 miss?")
    tab.click("Rub out")
    expect names(tab) == ["Try 4", "Try 3", "Try 1"] and has_track_of(tab, [3, 3])
  }
}

test "watching the morning's try again doesn't bring it back, once another tab has rubbed it out" {
  set_time_limit(2m)
  (watching, rubbing) = (open_monday(three_wins[..1]), open_tab("/"))
  set_coins(watching, [3, 3])
  bake(watching)
  for step in [night_tab("Mon"), "Scorebook"] { rubbing.click(step) }
  rub_out(rubbing, "Rub out 1 miss?")
  for step in ["Watch it again", "Skip to the loaf", "Try again"] { watching.click(step) }
  expect names(rubbing) == ["Try 1"] and rubbing.is_visible("2 tries")
  bake(watching)
  expect names(rubbing) == ["Try 3", "Try 1"]
}

test "a miss that's rubbed out and played again while the question is open is a new try, and stays" {
  set_time_limit(2m)
  (asking, other) = (open_monday(win_and_miss), open_tab("/"))
  for step in ["Scorebook", "Rub out misses"] { asking.click(step) }
  for step in [night_tab("Mon"), "Scorebook"] { other.click(step) }
  rub_out(other, "Rub out 1 miss?")
  other.click("Scorebook")
  try_coins(other, [3, 3, 3])
  asking.click("Rub out")
  expect names(asking) == ["Try 3", "Try 1"]
}
