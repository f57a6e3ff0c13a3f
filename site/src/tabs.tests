// Two tabs that hear of each other's saves at once. saved.tests has windows whose saves cross.
import test_tabs { BrowserTab, css, open_tab }
import ./helpers { add_coins, bake, night_tab, set_coins, tonight, win_monday }

with test_tabs

test "a rosette outlasts a lesser win, even from a tab that was already on air" {
  (first, second) = (open_tab("/"), open_tab("/"))
  set_coins(second, [2, 2, 2, 3])
  second.click("Play")
  for step in ["Hint", "Set it all up"] { first.click(step) }
  bake(first)
  second.click("Skip to the loaf")
  expect second.is_visible("She was up 4 minutes after the peak.")
  second.reload()
  expect second.count(css(".trophy .rosette")) == 1
  expect second.attribute(css(".trophy .crust"), "d")?.starts_with("M0 -139C") == true
}

test "a loss in one tab doesn't erase a win that another made meanwhile" {
  (first, second) = (open_tab("/"), open_tab("/"))
  second.click("Play")
  win_monday(first)
  second.click("Skip to the loaf")
  expect second.is_visible("She woke early")
  first.reload()
  expect tonight(first) == "Tue"
}

test "if two tabs arrange the same night, both changes are kept" {
  (first, second) = (open_tab("/"), open_tab("/"))
  add_coins(first, [6, 6])
  add_coins(second, [3])
  first.reload()
  expect first.texts(css(".stacked")) == ["×2", "×2"]
}

test "a coin that's added in a tab that was left open doesn't erase another tab's route" {
  (first, second) = (open_tab("/"), open_tab("/"))
  for step in ["Hint", "Set it all up"] { second.click(step) }
  add_coins(first, [6])
  second.reload()
  expect second.is_visible("Utensil 1, a spoon") and second.texts(css(".stacked")) == ["×3", "×1"]
}

test "a spoon from each of two tabs makes two" {
  tabs = [open_tab("/"), open_tab("/")]
  for tab in tabs { tab.press_in("Lay out a spoon", "enter") }
  for tab in tabs { expect tab.count(css(".piece")) == 2 }
}

table Edit | button: Str {
  coin     | "Add a coin at 6 o’clock"
  spoon    | "Lay out a spoon"
  clear    | "Clear everything"
  undo     | "Undo"
}

// Each is an edit, and whether the second tab makes it.
type Turns = List<(Edit, Bool)> where it.size <= 10

fn coins_and_utensils(tab: BrowserTab) -> (List<Text>, Int) {
  (tab.texts(css(".coin-count")), tab.count(css(".piece")))
}

test "two tabs work on one arrangement, and neither undoes the other's work" (turns: Turns) {
  set_time_limit(2m)
  tabs = [open_tab("/"), open_tab("/")]
  var state = (1, 0), histories = [List<(Int, Int)>(), List<(Int, Int)>()]
  for (change, is_second) in turns {
    who = if is_second { 1 } else { 0 }
    if change == :undo {
      expect tabs[who].is_disabled("Undo") == histories[who].is_empty()
    }

    if tabs[who].is_disabled(change.button) { continue }
    tabs[who].press_in(change.button, "enter")

    before = state
    state = match change {
      :coin => (state.0 + 1, state.1)
      :spoon => (state.0, state.1 + 1)
      :clear => (0, 0)
      :undo => histories[who].pop() else panic("there was nothing to undo")
    }

    if state != before {
      if change != :undo { histories[who].push(before) }
      histories[1 - who].clear()
    }

    for tab in tabs {
      expect coins_and_utensils(tab) == (["{state.0} of 12"], state.1)
    }
  }
}

test "Undo outlasts a loaf, and another tab's work on another night" {
  (first, second) = (open_tab("/"), open_tab("/"))
  win_monday(first)
  second.click(night_tab("Tue"))
  add_coins(second, [6])
  for step in ["Rearrange", "Undo"] { first.click(step) }
  expect first.is_visible("3 of 12") and second.is_visible("2 of 12")
}

test "watching it again shows the same run, even if another tab has rearranged the night" {
  (first, second) = (open_tab("/"), open_tab("/"))
  win_monday(first)
  second.click("Clear everything")
  for step in ["Watch it again", "Skip to the loaf"] { first.click(step) }
  expect first.is_visible("She was up 4 minutes after the peak.")
}
