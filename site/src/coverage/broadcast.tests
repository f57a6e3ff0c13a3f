import test_tabs { BrowserTab, becomes_true, css, open_tab, wait }
import ../helpers {
  FakeVoice, line, night_tab, on_air, position, set_coins, stored_season, try_coins, winner,
}
import ../rules/arrangement { Plan }
import ../rules/dough { Loaf }
import ../rules/geometry { block }
import ../rules/solutions { solution }
import ./voices { Voice }

with test_tabs

fn clock(tab: BrowserTab) -> Text { tab.texts(css(".scoreboard time"))[0] }

test "the coverage goes from the rise to the rim, the roll and the replay" {
  set_time_limit(2m)
  tab = on_air(winner, frame_rate: 10)
  expect clock(tab) == "0:00" and tab.texts(css(".gauge text")) == ["0%"]
  expect tab.texts(css(".trend")) == ["rising"]
  wait(12s)
  expect clock(tab) == "3:59" and tab.texts(css(".gauge text")) == ["99%"]
  expect tab.texts(css(".trend")) == ["at its peak"]
  expect tab.attribute(css(".gauge [stroke-dasharray]"), "stroke-dasharray") == "99.7 200"
  expect tab.count(css(".screen .rim-coin")) == 4
  wait(5s)
  expect clock(tab) == "4:00" and tab.count(css(".baker.awake")) == 0
  expect tab.texts(css(".figures dd")) == ["4:05", "–"]
  wait(6s)
  expect clock(tab) == "4:09" and tab.count(css(".baker.awake")) == 1
  expect tab.texts(css(".figures dd")) == ["4:05", "76%"]
  expect tab.texts(css(".booth p")) == [
    "She’s up, at 4:09. That’s 4 minutes after the peak.",
    "Oh, that’s a proper clang. She won’t lie there long.",
  ]

  // The trail ends where the lid touches the pan, which is at (780, 340).
  end = line(tab, ".trail").last() else panic("there's no trail")
  expect 42.0 < (end.x - 780.0).hypot(end.y - 340.0) < 46.0
  wait(2s)
  expect tab.is_visible("First in the book, so that’s the one to beat.")
  wait(2s)
  expect tab.has_text(css(".scoreboard"), "Replay")
}

test "a pause holds the clock, and the time spent paused isn't made up" {
  tab = on_air(winner, frame_rate: 10)
  wait(3s)
  tab.click("Pause")
  held = clock(tab)
  wait(1m)
  expect clock(tab) == held
  tab.click("Resume")
  wait(1s)
  expect held < clock(tab) < "1:30"
}

test "stopping keeps the arrangement, and the next broadcast starts from the top" {
  // The coins are stacked by hand, so that there's a step which Undo could take back.
  tab = open_tab("/")
  tab.set_frame_rate(10)
  set_coins(tab, [2, 2, 2, 3])
  for step in ["Play", "The roll"] { tab.click(step) }
  expect clock(tab) == "4:00"
  tab.press("ctrl+z")
  tab.click("Stop and rearrange")
  expect tab.is_visible("4 of 12")
  tab.click("Play")
  expect clock(tab) == "0:00"
}

// Monday's hint wakes her a minute before the peak, which earns a rosette.
const hint = solution(:monday).plan()

fn has_won_monday(tab: BrowserTab) -> Bool {
  tab.count(css("[role=tab]:first-child .rosette")) == 1 and tab.is_enabled(night_tab("Tue"))
}

test "stopping during the replay keeps the win, and its track in the flour" {
  tab = on_air(hint, frame_rate: 5)
  for step in ["Replay", "Stop and rearrange"] { tab.click(step) }
  expect has_won_monday(tab)
  expect line(tab, ".track")[..30] == line(tab, ".chalk")[..30]
}

test "reloading during the replay keeps the win, and its track" {
  tab = on_air(hint, frame_rate: 5)
  tab.click("Replay")
  tab.reload()
  expect has_won_monday(tab)
  tab.click(night_tab("Mon"))
  expect line(tab, ".track")[..30] == line(tab, ".chalk")[..30]
}

test "stopping while the lid rolls records nothing" {
  tab = on_air(hint, frame_rate: 5)
  tab.click("The roll")
  wait(1s)
  tab.click("Stop and rearrange")
  expect tab.count(css(".trophy[aria-label=unbaked]")) == 7 and tab.is_disabled(night_tab("Tue"))
  expect line(tab, ".track").is_empty()
}

test "a worse try that's stopped during the replay doesn't cost the rosette" {
  tab = on_air(hint, frame_rate: 5)
  for step in ["Replay", "Stop and rearrange"] { tab.click(step) }
  set_coins(tab, [3])
  for step in ["Play", "Replay"] { tab.click(step) }
  expect tab.texts(css(".figures .lit")) == ["78%"]
  expect tab.is_visible("She’s up, at 3:08. That’s 57 minutes before the peak.")
  tab.click("Stop and rearrange")
  expect has_won_monday(tab)
}

fn kept_on_tuesday(tab: BrowserTab) -> Int? { stored_season(tab).best.get(:tuesday)?.minutes_late }

test "each kind of try is saved in the very frame that announces it, unless it's worse" {
  set_time_limit(2m)

  // These are how late the night's best loaf is, before and after. The van is 220 minutes late.
  (plan, before, after): (Plan, Int?, Int?) = each(
    (solution(:tuesday).plan(), none, 0),
    (solution(:tuesday).plan(), 5, 0),
    (Plan { coins: [9] }, none, 220),
    (Plan { coins: [9] }, 5, 5),
    (Plan {}, none, 220),
  )
  tab = on_air(plan, night: :tuesday, best: before.map(minutes_late => Loaf { minutes_late }))
  tab.click(if plan.coins.is_empty() { "The rim" } else { "The roll" })
  while tab.count(css(".baker.awake, .scorecard")) == 0 {
    expect kept_on_tuesday(tab) == before
    wait(250ms)
  }

  expect kept_on_tuesday(tab) == after
}

test "however a win is watched and left, it's kept exactly if the broadcast got to her waking" {
  set_time_limit(2m)
  (steps, counts): (List<Text>, Bool) = each(
    (["The roll", "watch"], false),
    (["The roll", "watch", "watch"], true),
    (["The roll", "watch", "Pause", "watch"], false),
    (["Pause", "Replay"], true),
    (["Replay", "The rise"], true),
  )
  exit = each("Stop and rearrange", "reload", night_tab("Mon"))
  tab = on_air(solution(:tuesday).plan(), night: :tuesday)
  for step in steps + [exit] {
    match step {
      "watch" => wait(4s)
      "reload" => tab.reload()
      else => tab.click(step)
    }
  }

  expect (kept_on_tuesday(tab) is not none) == counts and tab.is_enabled(night_tab("Wed")) == counts
  expect line(tab, ".track").is_empty() != (counts and exit == "Stop and rearrange")
}

test "a try's own entry doesn't change what's said of it, until it's watched again" {
  set_time_limit(2m)
  tab = open_tab("/")
  tab.set_frame_rate(4)
  try_coins(tab, [3, 3, 3])
  try_coins(tab, [3, 3])
  set_coins(tab, [2, 2, 2])
  for step in ["Play", "The roll"] { tab.click(step) }
  expect becomes_true(20s, () => tab.is_visible("That hasn’t beaten try 2."))
  expect tab.count(css(".baker.awake")) == 1
  tab.click("The rise")
  wait(8s)
  expect tab.is_visible("This is try 3. The best so far is try 2, a miss by 43 cm.")
  for step in ["Skip to the loaf", "Watch it again"] { tab.click(step) }
  wait(8s)
  expect tab.is_visible("This is another look at try 3. The best so far is try 2, a miss by 43 cm.")
}

test "the commentary allows for a try that another tab enters meanwhile" {
  set_time_limit(2m)
  tab = on_air(winner)
  try_coins(open_tab("/"), [1, 4, 4])
  wait(8s)
  expect tab.is_visible("This is try 2. The best so far is try 1, 2 minutes late.")
  tab.click("The roll")
  wait(8s)
  expect tab.is_visible("That hasn’t beaten try 1.")
}

test "a lid that dies against a box lies down beside it" {
  tab = on_air(Plan { coins: [7, 9] }, frame_rate: 5)
  tab.click("The roll")
  expect becomes_true(20s, () => tab.count(css(".baker.awake")) == 1)

  // The lid is drawn with a radius of 24, and the box's corner is at (220, 500).
  expect block(220, 500, 90, 80).gap(position(tab, ".screen .lid")) >= 24.0
}

test "a lid that falls back is seen and said to be on the bowl" {
  // On Friday there's a box just north of the bowl.
  tab = on_air(Plan { coins: [12] }, night: :friday, frame_rate: 5)
  tab.click("The roll")
  wait(2s)
  expect position(tab, ".rim-lid").x == 500.0
  expect tab.is_visible("It tips at 3:00, but there’s no room to land. It’s back on the bowl.")
}

test "a balanced lid has no roll to jump to" {
  tab = on_air(Plan { coins: [3, 9] })
  expect tab.texts(css(".segments button")) == ["The rise", "The rim"]
}

test "the choice of sound is kept, and a spoken broadcast runs to its end"
    with Voice = FakeVoice { per_word: 0s } {
  set_time_limit(2m)
  tab = open_tab("/")
  expect tab.attribute("Spoken commentary", "aria-pressed") == "false"
  tab.click("Spoken commentary")
  tab.reload()
  expect tab.attribute("Spoken commentary", "aria-pressed") == "true"
  tab.set_frame_rate(5)
  tab.click("Play")

  // Without voices, the rise would have ended after 11 seconds.
  wait(15s)
  expect tab.attribute("The rise", "aria-pressed") == "true"
  wait(30s)
  expect tab.is_visible("She woke early")
}

test "a broadcast ends with whatever voice this browser has" {
  set_time_limit(2m)
  tab = on_air(winner)
  for step in ["Spoken commentary", "Replay"] { tab.click(step) }

  // Desmond's last line comes half a second in, and gets 15 at most.
  wait(16.5s)
  expect tab.is_visible("136 mm")
}
