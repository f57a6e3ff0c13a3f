import json
import test_tabs { BrowserTab, css, open_tab, wait }
import ./helpers {
  add_coins, bake, leave_morning, night_tab, open_save, open_season, read_book, set_coins,
  stored_season, tonight, try_coins, win_monday, with_tries,
}
import ./rules/arrangement { Plan }

with test_tabs

test "each night's arrangement outlasts a reload, and Undo stays within the night" {
  tab = open_tab("/")
  win_monday(tab)
  tab.click("On to Tuesday")
  expect tab.is_disabled("Undo")
  tab.click("Lay out a spoon")
  add_coins(tab, [6, 6])
  tab.click("Undo")
  tab.reload()
  expect tab.is_visible("2 of 12") and tab.count(css(".piece")) == 1
  tab.click(night_tab("Mon"))
  expect tab.is_visible("4 of 12") and tab.count(css(".piece")) == 0
}

// Two windows that only hear of each other's saves when the test says so. Each is in a browser of
// its own, and `agreed` is what both had stored when they last heard.
type Windows { first: BrowserTab, second: BrowserTab, agreed: Map<Text, Text> }

fn stored_in(tab: BrowserTab) -> Map<Text, Text> {
  Map.of(tab.stored_keys(:local), key => (key, tab.stored(:local, key) else panic("it's listed")))
}

fn Windows.new(save: Text? = none) -> Windows {
  (first, second) = (open_save(save, browser: "first"), open_save(save, browser: "second"))
  Windows { first, second, agreed: stored_in(first) }
}

// As in a browser, the later write of each key stands.
fn Windows.hear(edit self, is_first_later: Bool) {
  var merged = copy @agreed
  for tab in if is_first_later { [@second, @first] } else { [@first, @second] } {
    own = stored_in(tab)
    merged.retain((key, _) => own.has(key) or not @agreed.has(key))
    for key, text in own {
      if @agreed.get(key) != text { merged[key] = text }
    }
  }

  for tab in [@first, @second] {
    own = stored_in(tab)
    for key in Set.of(merged.keys() + own.keys()) {
      if own.get(key) != merged.get(key) { tab.store(:local, key, merged.get(key)) }
    }
  }

  @agreed = merged
}

// Checks Monday in both windows, and again after a reload.
fn Windows.check_monday(self, check: fn(BrowserTab)) {
  for is_reloaded in [false, true] {
    for tab in [@first, @second] {
      if is_reloaded { tab.reload() }
      tab.click(night_tab("Mon"))
      check(tab)
    }
  }
}

test "a win and a miss that count together are both entered, whichever is saved last" {
  set_time_limit(2m)
  var windows = Windows()
  set_coins(windows.first, [3, 3, 4])
  set_coins(windows.second, [3, 3])
  for tab in [windows.first, windows.second] {
    bake(tab)
    leave_morning(tab)
  }

  windows.hear(each(false, true))
  win = "Best, Your own best, 3, 25%, 4:10, 5 minutes late, 135 mm"
  miss = "2, none, 8:00, 235 minutes late, 40 mm, Missed by 43 cm"
  book = read_book(windows.first)
  expect book == ["Try 2, {miss}", "Try 1, {win}"] or book == ["Try 2, {win}", "Try 1, {miss}"]
  windows.check_monday(tab => {
    expect read_book(tab) == book and tab.is_enabled(night_tab("Tue"))
  })
}

test "a win outlasts a spoon that's moved in a window which hasn't heard of it" {
  set_time_limit(2m)
  var windows = Windows()
  set_coins(windows.first, [2, 2, 2, 3])
  windows.second.click("Lay out a spoon")
  bake(windows.first)
  leave_morning(windows.first)
  windows.second.press_in("Utensil 1, a spoon", "right")
  windows.hear(false)
  windows.check_monday(tab => {
    expect read_book(tab) == ["Try 1, Best, Your own best, 4, 76%, 4:09, 4 minutes late, 136 mm"]
    expect tab.is_enabled(night_tab("Tue"))
  })
}

// Each kind of thing that a window saves, with the presses that lead up to it and those that do it.
table Act | coins: List<Int> | lead_up: List<Text>             | presses: List<Text> {
  win     | [1, 4, 4]        | ["Play"]                        | ["Skip to the loaf", "Rearrange"]
  miss    | [3, 3]           | ["Play"]                        | ["Skip to the loaf", "Try again"]
  rub_out | []               | ["Scorebook", "Rub out misses"] | ["Rub out", "Scorebook"]
  choose  | []               | ["Scorebook"]                   | ["Try 1", "Scorebook"]
  monday  | []               | []                              | ["Add a coin at 6 o’clock"]
  tuesday | []               | []                              | ["Add a coin at 6 o’clock"]
}

test "whatever two windows save at once, neither undoes what the other did" {
  set_time_limit(2m)
  acts = [each(Act.all), each(Act.all)]
  season = with_tries([Plan { coins: [3, 3, 4] }, Plan { coins: [3, 3, 3] }])
  var windows = Windows(save: json.encode(season))
  tabs = [windows.first, windows.second]
  for i, act in acts {
    if act != :tuesday { tabs[i].click(night_tab("Mon")) }
    if not act.coins.is_empty() { set_coins(tabs[i], act.coins) }
    for press in act.lead_up { tabs[i].click(press) }
    windows.hear(false)
  }

  for i, act in acts {
    for press in act.presses { tabs[i].click(press) }
  }

  windows.hear(false)

  // What the book should list, by the last figure of each entry.
  var kept: List<Text> = ["135 mm"]
  if acts.has(:win) { kept.push("138 mm") }
  if acts.has(:miss) { kept.push("Missed by 43 cm") }
  numbers = ["Try 4", "Try 3"][3 - kept.size..].map(it => Text(it))
    + if acts.has(:rub_out) { ["Try 1"] } else { ["Try 2", "Try 1"] }
  if not acts.has(:rub_out) { kept.push("Missed by 118 cm") }

  tabs[0].click(night_tab("Mon"))
  book = read_book(tabs[0])
  expect book.map(line => Text(line.cut(',').0)) == numbers
  expect kept.all(figure => book.any(line => line.ends_with(figure)))
  windows.check_monday(tab => {
    expect read_book(tab) == book
    expect tab.is_visible("Take a coin from 6 o’clock") == acts.has(:monday)
    tab.click(night_tab("Tue"))
    expect tab.is_visible("Take a coin from 6 o’clock") == acts.has(:tuesday)
  })
}

// The page from before there were slips saved this, after (3, 3, 3), (3, 3), (2, 2, 2) and Rub out.
const rubbed_out = `{"best":[["monday",{"minutes_late":235}]],"plans":[["monday",{"coins":[2,2,2],"pieces":[]}]],"books":[["monday",{"entries":[{"loaf":{"minutes_late":235},"attempt":{"number":2,"plan":{"coins":[3,3],"pieces":[]},"ending":{"miss":43},"is_desmonds":false}}],"tries":3,"best":{"loaf":{"minutes_late":235},"attempt":{"number":2,"plan":{"coins":[3,3],"pieces":[]},"ending":{"miss":43},"is_desmonds":false}},"own_best":{"loaf":{"minutes_late":235},"attempt":{"number":2,"plan":{"coins":[3,3],"pieces":[]},"ending":{"miss":43},"is_desmonds":false}},"chosen":2}]]}`

test "an older page's save opens whole in both windows, and its count of tries goes on" {
  set_time_limit(2m)
  var windows = Windows(save: rubbed_out)
  miss = "Try 2, Best, Your own best, 2, none, 8:00, 235 minutes late, 40 mm, Missed by 43 cm"
  windows.check_monday(tab => {
    expect read_book(tab) == [miss] and tab.count(css(".toast, #notices")) == 0
  })

  try_coins(windows.first, [3, 3, 3])
  windows.hear(false)
  windows.check_monday(tab => {
    expect read_book(tab)
      == ["Try 4, 3, none, 8:00, 235 minutes late, 40 mm, Missed by 118 cm", miss]
  })
}

test "slips that the season lacks are copied in, and one that can't be read is passed over" {
  set_time_limit(2m)
  tab = open_save(`{"best":[],"plans":[],"books":[],"copied":[]}`)
  for (key, text) in [
    (
      "season/a",
      `{"id":"a","night":"monday","tries":0,"deed":{"enter":{"coins":[3,3,4],"pieces":[]}}}`,
    ),
    (
      "season/monday",
      `{"id":"m","night":"monday","tries":1,"deed":{"arrange":{"coins":[6,6],"pieces":[]}}}`,
    ),
    ("season/b", "crumbs"),
  ] {
    tab.store(:local, key, text)
  }

  tab.reload()
  expect tonight(tab) == "Tue" and tab.count(css(".toast, #notices")) == 0
  tab.click(night_tab("Mon"))
  expect tab.texts(css(".stacked")) == ["×2"] and tab.is_visible("Take a coin from 6 o’clock")
  win = "Try 1, Best, Your own best, 3, 25%, 4:10, 5 minutes late, 135 mm"
  expect read_book(tab) == [win]

  try_coins(tab, [3, 3])
  tab.reload()
  tab.click(night_tab("Mon"))
  expect read_book(tab) == ["Try 2, 2, none, 8:00, 235 minutes late, 40 mm, Missed by 43 cm", win]
}

test "a tab that missed the news of a try still enters the next one after it" {
  set_time_limit(2m)
  var windows = Windows()
  try_coins(windows.first, [3, 3, 4])
  for key, text in stored_in(windows.first) {
    windows.second.store(:local, key, text, is_heard: false)
  }

  try_coins(windows.second, [3, 3])
  expect read_book(windows.second).map(line => Text(line.cut(',').0)) == ["Try 2", "Try 1"]
}

test "a tab that missed the news of a better try allows for it in another look" {
  set_time_limit(2m)
  tab = open_season(with_tries([Plan { coins: [3, 3, 3] }]))
  tab.set_frame_rate(4)
  newer = with_tries([Plan { coins: [3, 3, 3] }, Plan { coins: [3, 3] }])
  tab.store(:local, "season", json.encode(newer), is_heard: false)
  for step in ["Scorebook", "Watch"] { tab.click(step) }
  wait(8s)
  expect tab.is_visible("This is another look at try 1. The best so far is try 2, a miss by 43 cm.")
  expect stored_season(tab).book(:monday).chosen == 1
}

test "the week can be played on when nothing can be saved" {
  tab = open_tab("/")
  tab.set_storage_full(true)
  win_monday(tab)
  expect not tab.is_disabled(night_tab("Tue"))
  tab.click("On to Tuesday")
  expect tonight(tab) == "Tue"
  add_coins(tab, [6, 6])
  tab.click("Undo")
  expect tab.is_visible("2 of 12")
}

test "a season whose storage fills up goes on from its unsaved tries, and saves them when it can" {
  set_time_limit(2m)
  tab = open_tab("/")
  try_coins(tab, [3, 3, 3])
  tab.set_storage_full(true)
  try_coins(tab, [3, 3, 4])
  try_coins(tab, [3, 3])
  book = read_book(tab)
  expect book.map(line => Text(line.cut(',').0)) == ["Try 3", "Try 2", "Try 1"]
  tab.set_storage_full(false)
  tab.click("Clear everything")
  tab.reload()
  tab.click(night_tab("Mon"))
  expect read_book(tab) == book and tab.is_visible("0 of 12")
}

test "the browser's storage doesn't grow with the number of tries" {
  set_time_limit(3m)
  tab = open_tab("/")
  for hour in 1..=10 {
    tab.click("Clear everything")
    for _ in 0..3 {
      for step in ["Add a coin at {hour} o’clock", "Play", "Skip to the loaf"] { tab.click(step) }
      leave_morning(tab)
    }
  }

  // There's the season, its arrangement, the last 24 tries, and the best if that's older.
  tab.click("Scorebook")
  expect tab.is_visible("30 tries") and tab.stored_keys(:local).size <= 27
}

// The same page saved this after winning Monday with (2, 2, 2, 3).
const monday_won = `{"best":[["monday",{"minutes_late":4}]],"plans":[["monday",{"coins":[2,2,2,3],"pieces":[]}]],"books":[["monday",{"entries":[{"loaf":{"minutes_late":4},"attempt":{"number":1,"plan":{"coins":[2,2,2,3],"pieces":[]},"ending":{"knock":76},"is_desmonds":false}}],"tries":1,"best":{"loaf":{"minutes_late":4},"attempt":{"number":1,"plan":{"coins":[2,2,2,3],"pieces":[]},"ending":{"knock":76},"is_desmonds":false}},"own_best":{"loaf":{"minutes_late":4},"attempt":{"number":1,"plan":{"coins":[2,2,2,3],"pieces":[]},"ending":{"knock":76},"is_desmonds":false}},"chosen":1}]]}`

const unreadable = "The saved season couldn’t be read, so what you had played may be gone."

test "a damaged save is announced until that's dismissed, and its text is kept aside" {
  set_time_limit(2m)
  damaged: Text = each(monday_won[..monday_won.size - 5], "crumbs")
  tab = open_save(damaged)
  tab.set_frame_rate(1)
  expect tonight(tab) == "Mon" and tab.count(css(".trophy[aria-label=unbaked]")) == 7
  expect tab.is_visible(unreadable) and tab.is_visible("1 of 12")
  set_coins(tab, [2, 2, 2, 3])
  wait(1m)
  expect tab.texts(css(".toast > span")) == [unreadable]
  tab.click("Dismiss")
  bake(tab)
  expect not tab.is_visible(unreadable)
  tab.reload()
  expect tonight(tab) == "Tue" and not tab.is_visible(unreadable)
  expect tab.stored(:local, "season.unread") == damaged
}

test "a save that's damaged after this page has won is announced too, though the win survives" {
  tab = open_tab("/")
  try_coins(tab, [2, 2, 2, 3])
  tab.store(:local, "season", tab.stored(:local, "season").map(it => Text(it[..it.size - 5])))
  expect tab.is_visible(unreadable)
  tab.reload()
  expect tab.is_visible(unreadable) and tonight(tab) == "Tue"
}

test "a damaged season comes back from its slips, with a miss that was rubbed out and played again" {
  set_time_limit(2m)
  tab = open_tab("/")
  try_coins(tab, [3, 3, 4])
  try_coins(tab, [3, 3, 3])
  for step in ["Scorebook", "Rub out misses", "Rub out", "Scorebook"] { tab.click(step) }
  try_coins(tab, [3, 3, 3])
  tab.store(:local, "season", "crumbs")
  tab.reload()
  expect tab.is_visible(unreadable)
  tab.click(night_tab("Mon"))
  expect read_book(tab) == [
    "Try 3, 3, none, 8:00, 235 minutes late, 40 mm, Missed by 118 cm",
    "Try 1, Best, Your own best, 3, 25%, 4:10, 5 minutes late, 135 mm",
  ]
}

type Damage = intact | missing | cut(u16) | overwrite(u16, u8)

test "whatever is saved, the page says that it can't be read exactly when it can't" (
  damage: Damage,
) {
  set_time_limit(2m)
  text: Text? = match damage {
    :intact => monday_won
    :missing => none
    :cut(size) => monday_won[..size % monday_won.size]
    :overwrite(place, byte) => {
      at = place % monday_won.size
      "{monday_won[..at]}{Char(32 + byte % 95)}{monday_won[at + 1..]}"
    }
  }

  expect open_save(text).is_visible(unreadable)
    == (text is some(stored) and json.try_decode<Season>(stored) is none)
}
