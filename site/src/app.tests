import test_tabs { BrowserTab, css, open_tab }
import ./helpers {
  add_coins, bake, is_uncovered, night_tab, open_night, point_to, season_at, set_coins,
  store_season, tonight,
}
import ./rules/arrangement { Plan }
import ./rules/coins { Hour }
import ./rules/nights { Night }

with test_tabs

fn win_monday(tab: BrowserTab) {
  set_coins(tab, [2, 2, 2, 3])
  bake(tab)
}

test "the week begins with only the clock packed, and ends among boxes" {
  tab = open_tab("/")
  expect tab.texts(css(".carton")) == ["CLOCK"]
  store_season(tab, season_at(:sunday))
  tab.click(night_tab("Sun"))
  expect tab.count(css(".carton")) == 15 and tab.count(css(".bare-patch")) == 6
  expect tab.texts(css(".slot small")) == ["1 left", "packed", "1 left", "packed"]
}

test "a night opens when the one before is won, and a worse try doesn't close it" {
  tab = open_tab("/")
  bake(tab)
  expect tab.is_disabled(night_tab("Tue"))
  tab.click("Try again")
  win_monday(tab)
  tab.click("Rearrange")
  tab.click("Clear everything")
  bake(tab)
  tab.reload()
  expect tonight(tab) == "Tue" and tab.is_disabled(night_tab("Wed"))
  expect tab.count(css(".trophy[aria-label=peak]")) == 1
  expect tab.count(css(".trophy[aria-label=unbaked]")) == 6
}

test "a rosette outlasts a lesser win, even from a tab that was already on air" {
  (first, second) = (open_tab("/"), open_tab("/"))
  set_coins(second, [2, 2, 2, 3])
  second.click("Play")
  for step in ["Hint", "Set it all up"] { first.click(step) }
  bake(first)
  second.click("Skip to the loaf")
  expect second.is_visible("She was up 4 minutes after the peak.")
  second.reload()
  expect second.count(css(".trophy .rosette")) == 1
  expect second.attribute(css(".trophy .crust"), "d")?.starts_with("M0 -139C") == true
}

test "each night's arrangement outlasts a reload, and Undo stays within the night" {
  tab = open_tab("/")
  win_monday(tab)
  tab.click("On to Tuesday")
  expect tab.is_disabled("Undo")
  tab.click("Lay out a spoon")
  add_coins(tab, [6, 6])
  tab.click("Undo")
  tab.reload()
  expect tab.is_visible("2 of 12") and tab.count(css(".piece")) == 1
  tab.click(night_tab("Mon"))
  expect tab.is_visible("4 of 12") and tab.count(css(".piece")) == 0
}

test "a loss in one tab doesn't erase a win that another made meanwhile" {
  (first, second) = (open_tab("/"), open_tab("/"))
  second.click("Play")
  win_monday(first)
  second.click("Skip to the loaf")
  expect second.is_visible("She woke early")
  first.reload()
  expect tonight(first) == "Tue"
}

test "if two tabs arrange the same night, both changes are kept" {
  (first, second) = (open_tab("/"), open_tab("/"))
  add_coins(first, [6, 6])
  add_coins(second, [3])
  first.reload()
  expect first.texts(css(".stacked")) == ["×2", "×2"]
}

test "a coin that's added in a tab that was left open doesn't erase another tab's route" {
  (first, second) = (open_tab("/"), open_tab("/"))
  for step in ["Hint", "Set it all up"] { second.click(step) }
  add_coins(first, [6])
  second.reload()
  expect second.is_visible("Utensil 1, a spoon") and second.texts(css(".stacked")) == ["×3", "×1"]
}

test "a spoon from each of two tabs makes two" {
  tabs = [open_tab("/"), open_tab("/")]
  for tab in tabs { tab.press_in("Lay out a spoon", "enter") }
  for tab in tabs { expect tab.count(css(".piece")) == 2 }
}

table Edit | button: Str {
  coin     | "Add a coin at 6 o’clock"
  spoon    | "Lay out a spoon"
  clear    | "Clear everything"
  undo     | "Undo"
}

// Each is an edit, and whether the second tab makes it.
type Turns = List<(Edit, Bool)> where it.size <= 10

fn coins_and_utensils(tab: BrowserTab) -> (List<Text>, Int) {
  (tab.texts(css(".coin-count")), tab.count(css(".piece")))
}

test "two tabs work on one arrangement, and neither undoes the other's work" (turns: Turns) {
  set_time_limit(2m)
  tabs = [open_tab("/"), open_tab("/")]
  var state = (1, 0), histories = [List<(Int, Int)>(), List<(Int, Int)>()]
  for (change, is_second) in turns {
    who = if is_second { 1 } else { 0 }
    if change == :undo {
      expect tabs[who].is_disabled("Undo") == histories[who].is_empty()
    }

    if tabs[who].is_disabled(change.button) { continue }
    tabs[who].press_in(change.button, "enter")

    before = state
    state = match change {
      :coin => (state.0 + 1, state.1)
      :spoon => (state.0, state.1 + 1)
      :clear => (0, 0)
      :undo => histories[who].pop() else panic("there was nothing to undo")
    }

    if state != before {
      if change != :undo { histories[who].push(before) }
      histories[1 - who].clear()
    }

    for tab in tabs {
      expect coins_and_utensils(tab) == (["{state.0} of 12"], state.1)
    }
  }
}

test "Undo outlasts a loaf, and another tab's work on another night" {
  (first, second) = (open_tab("/"), open_tab("/"))
  win_monday(first)
  second.click(night_tab("Tue"))
  add_coins(second, [6])
  for step in ["Rearrange", "Undo"] { first.click(step) }
  expect first.is_visible("3 of 12") and second.is_visible("2 of 12")
}

test "watching it again shows the same run, even if another tab has rearranged the night" {
  (first, second) = (open_tab("/"), open_tab("/"))
  win_monday(first)
  second.click("Clear everything")
  for step in ["Watch it again", "Skip to the loaf"] { first.click(step) }
  expect first.is_visible("She was up 4 minutes after the peak.")
}

test "a save that can't be read gives a fresh season" {
  tab = open_tab("/")
  tab.store(:local, "season", "crumbs")
  tab.reload()
  expect tonight(tab) == "Mon" and tab.is_visible("1 of 12")
}

test "the week can be played on when nothing can be saved" {
  tab = open_tab("/")
  tab.set_storage_full(true)
  win_monday(tab)
  expect not tab.is_disabled(night_tab("Tue"))
  tab.click("On to Tuesday")
  expect tonight(tab) == "Tue"
  add_coins(tab, [6, 6])
  tab.click("Undo")
  expect tab.is_visible("2 of 12")
}

test "the laws open and close" {
  tab = open_tab("/")
  tab.click("How to play")
  expect tab.has_text(css("dialog"), "within 8 minutes")
  expect tab.has_text(css("dialog"), "the faintest tap takes 36 minutes")
  expect tab.has_text(css("dialog"), "Study the Scorebook. It keeps 12 tries a night")
  expect tab.has_text(
    css("dialog"),
    "“Rub out misses” takes out the tries that left the pan silent",
  )
  tab.click("Quiet, please")
  expect tab.count(css("dialog")) == 0
}

test "every stage fits a phone" {
  tab = open_tab("/")
  tab.resize(360, 740)
  for step in ["Play", "Skip to the loaf", "Try again"] {
    tab.click(step)
    expect not tab.overflows_horizontally(css("html"))
  }
}

test "the loaf is in sight on a phone that's held sideways" {
  tab = open_tab("/")
  tab.resize(844, 390)
  bake(tab)
  loaf = tab.bounding_box(css(".loaf .crust"))
  expect loaf.y + loaf.height <= tab.bounding_box(css(".controls")).y
}

test "each stage opens with its whole picture in sight, on any shape of screen" {
  set_time_limit(2m)
  (width, height) = each((360, 640), (667, 375), (932, 430), (820, 1180), (880, 600), (1366, 650))
  tab = open_tab("/")
  tab.resize(width, height)
  for step in ["Play", "Skip to the loaf", "Try again"] {
    tab.click(step)
    picture = tab.bounding_box(css(".screen"))
    expect picture.width >= 320.0 and 0.0 <= picture.y <= F64(height) - picture.height
    expect not picture.overlaps(tab.bounding_box(css(".controls")))
  }
}

test "a phone opens on the kitchen, the whole dial, its warning and Play" {
  set_time_limit(2m)
  (night, plan, warning): (Night, Plan, Text) = each(
    (:monday, Plan { coins: [3, 6, 12] }, "curls"),
    (:wednesday, Plan { coins: [9] }, "wedged"),
    (:friday, Plan { coins: [12] }, "no room"),
  )
  tab = open_night(night, plan)
  tab.resize(390, 800)
  tab.reload()
  expect tab.has_text(css(".topple"), warning)
  expect is_uncovered(tab, css(".dial")) and is_uncovered(tab, css(".topple"))
  play = tab.bounding_box("Play")
  expect tab.bounding_box(css("h1")).y >= 0.0 and play.y + play.height <= 800.0
}

test "a phone opens on the advice and the two times as well, whatever the dial says" {
  set_time_limit(2m)
  (night, coins, warning, advice): (Night, List<Hour>, Text, List<Text>) = each(
    (:monday, [3], "curls", ["Too soon. Each coin holds it 20 minutes longer."]),
    (:wednesday, [9], "wedged", ["Too soon. Each coin holds it 20 minutes longer."]),
    (:monday, [], "balanced", ["Too soon. Each coin holds it 20 minutes longer."]),
    (:monday, [6, 6, 6, 12, 3], "curls", ["Too late, however hard it lands. Take a coin off."]),
    (
      :monday,
      [3, 3, 3],
      "curls",
      ["A gentle knock would let her doze until the peak.", "Any knock from 16% to 57% wins."],
    ),
    (
      :wednesday,
      [9, 9, 9, 9, 9, 9],
      "wedged",
      ["No time to doze. It will take a firm knock.", "Any knock from 66% to 100% wins."],
    ),
    (
      :friday,
      [12, 12, 12, 12, 12, 12],
      "no room",
      ["Only the faintest tap would let her doze long enough.", "Any knock from 10% to 20% wins."],
    ),
  )
  tab = open_night(night, Plan { coins })
  tab.resize(390, 800)
  tab.reload()
  expect tab.has_text(css(".topple"), warning) and tab.texts(css(".advice, .knocks")) == advice
  for part in [".dial", ".topple", ".figures", "[role=status]:has(.advice)"] {
    expect is_uncovered(tab, css(part))
  }

  play = tab.bounding_box("Play")
  expect tab.bounding_box(css("h1")).y >= 0.0 and play.y + play.height <= 800.0
}

test "on a phone, the drawer stays in sight when a utensil is laid out from it" {
  tab = open_tab("/")
  tab.resize(390, 800)
  tab.click("Lay out a spoon")
  expect is_uncovered(tab, css(".slots")) and tab.bounding_box(css(".screen")).y >= 0.0
}

test "on a phone, Play brings the commentary back into sight" {
  tab = open_tab("/")
  tab.resize(360, 740)
  tab.click("Lay out a spoon")
  expect tab.bounding_box(css("h1")).y < 0.0
  tab.click("Play")
  expect tab.bounding_box(css("h1")).y >= 0.0
  expect not tab.bounding_box(css(".booth")).overlaps(tab.bounding_box(css(".screen")))
}

fn drop_board_on_oven(tab: BrowserTab) {
  tab.hover("Lay out a board")
  tab.pointer_down()
  point_to(tab, 100.0, 60.0)
  tab.pointer_up()
}

test "on a phone, a notice leaves the buttons uncovered" {
  tab = open_tab("/")
  tab.resize(390, 800)
  is_full = each(false, true)
  tab.set_storage_full(is_full)
  if is_full { add_coins(tab, [3]) } else { drop_board_on_oven(tab) }
  expect tab.is_visible(
    if is_full {
      "Your changes couldn't be saved on this device."
    } else {
      "There’s no room for it there."
    }
  )

  notice = tab.bounding_box(css(".toast, #notices"))
  expect 0.0 <= notice.y and notice.y + notice.height <= 800.0
  for button in ["Undo", "Clear everything", "Scorebook", "Hint", "Play"] {
    expect not notice.overlaps(tab.bounding_box(button))
  }
}

test "however many notices show, none covers the buttons or another, on any shape of screen" {
  set_time_limit(2m)
  (width, height) = each(
    (320, 568),
    (390, 800),
    (667, 375),
    (768, 1024),
    (600, 1400),
    (897, 430),
    (1024, 768),
    (1366, 768),
    (2560, 1300),
  )
  tab = open_tab("/")
  tab.store(:local, "season", "crumbs")
  for _ in 0..3 { drop_board_on_oven(tab) }
  tab.resize(width, height)
  tab.set_storage_full(true)
  tab.press_in("Add a coin at 3 o’clock", "enter")
  expect tab.count(css(".toast")) == 4
  for step in ["Scorebook", "Scorebook", "Play", "Skip to the loaf"] {
    tab.press_in(step, "enter")
    for scroll in [-5000.0, 5000.0] {
      tab.scroll_by(css(".controls"), 0.0, scroll)
      [toasts, notice, row] = [".toasts", "#notices", ".controls"].map(
        it => tab.bounding_box(css(it))
      ) else panic("there are three")
      expect not toasts.overlaps(row) and not notice.overlaps(row) and not notice.overlaps(toasts)
      for box in [toasts, notice] {
        expect box.x >= 0.0 and box.x + box.width <= F64(width)
        expect box.y >= 0.0 and box.y + box.height <= F64(height)
      }
    }
  }
}

test "clicking at random breaks nothing" {
  set_time_limit(3m)
  tab = open_tab("/")
  tab.set_frame_rate(4)
  tab.run_random_steps(60)
}
