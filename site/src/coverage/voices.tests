import test_tabs { BrowserTab, becomes_true, css, open_tab, wait }
import ../commentary/script
import ../helpers { FakeVoice, expect_clear_speech, open_season, read_captions }
import ../rules/arrangement { Arrangement, Plan }
import ../rules/pieces { Piece }
import ../rules/season { Season }
import ./programme { Programme }

with test_tabs, Voice = FakeVoice {}

// These four coins lift the lid at 4:00, and curl it into the pan three seconds later.
const winner = Plan { coins: [2, 2, 2, 3] }

fn on_air(plan: Plan = winner) -> BrowserTab {
  var season = Season {}
  season.plans[:monday] = plan
  tab = open_season(season)
  tab.set_frame_rate(4)
  for step in ["Spoken commentary", "Play"] { tab.click(step) }
  tab
}

test "pausing, jumping, skipping, stopping and switching off each silence a line at once" {
  tab = on_air()
  wait(1s)
  expect Voice.heard.map(it => it.is_whole) == [true]
  tab.click(each("Pause", "Replay", "Skip to the loaf", "Stop and rearrange", "Spoken commentary"))
  expect Voice.heard.map(it => it.is_whole) == [false]
}

test "at 0.4 seconds a word, the memory, the knock, the result and the replay are all heard" {
  set_time_limit(2m)
  tab = on_air()
  wait(65s)
  lines: List<Text> = [
    "It spent one whole August forgotten in the fridge, and came back to the finest rye season I ever saw.",
    "Oh, that’s a proper clang. She won’t lie there long.",
    "She’s up, at 4:09. That’s 4 minutes after the peak.",
    "Watch it again. Head still, rim through the line. I’d put that beside anything from the rye seasons.",
  ]
  expect Voice.heard.filter(it => it.is_whole and lines.has(it.words)).map(it => it.words) == lines
  expect tab.is_visible("136 mm")
}

test "in each kind of broadcast, only a line that falls during the roll may go unspoken" {
  set_time_limit(3m)
  pin = Piece { utensil: :pin, x: 405, y: 340, angle: 30 }
  board = Piece { utensil: :board, x: 185, y: 250, angle: 90 }

  // These are a win, a call that falls during "And it's away", a miss, no room and no topple.
  (plan, per_word) = each(
    (winner, 100ms),
    (Plan { coins: [3, 3, 4], pieces: [pin] }, 600ms),
    (Plan { coins: [3, 3] }, 400ms),
    (Plan { coins: [3], pieces: [board] }, 400ms),
    (Plan {}, 400ms),
  )
  Voice.per_word = per_word
  seen = read_captions(on_air(plan: plan), css(".scorecard"))
  expect_clear_speech(Voice.heard, seen)

  show = Programme(Arrangement(:monday, plan: plan))
  (cues, spoken) = (script.write(show), Voice.heard.map(it => it.words))
  rolling =
    cues.filter(it => show.start_of(:roll) < it.at <= show.start_of(:roll) + show.roll.seconds())
  expect spoken
    == cues.filter(it => spoken.has(it.words) or not rolling.has(it)).map(it => it.words)
  expect cues.filter(cue => not seen.any(it => it.lines.has(cue.words))) == []
}

test "a voice that never finishes gets 15 seconds a line, and doesn't slow the roll" {
  set_time_limit(3m)
  Voice.per_word = 1h
  tab = on_air()
  wait(55s)
  expect becomes_true(10s, () => tab.is_visible("And it’s away, at 4:00."))
  away = Clock.now()
  expect becomes_true(10s, () => tab.is_visible("76%"))
  rolled = Programme(Arrangement(:monday, plan: winner)).roll.seconds()
  expect (F64((Clock.now() - away).ms()) / 1000.0).is_near(rolled, 0.3)

  wait(61s)
  expect tab.is_visible("136 mm") and Voice.heard.size == 8
  expect Voice.heard.all(it => it.end - it.start == 15s)
}

test "a missing voice holds nothing up" {
  set_time_limit(2m)
  Voice.per_word = 0s
  tab = on_air()
  tab.click("The roll")
  wait(15.5s)
  expect tab.is_visible("136 mm")
}
