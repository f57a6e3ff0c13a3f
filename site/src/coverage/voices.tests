import test_tabs { becomes_true, css, open_tab, wait }
import ../commentary/script
import ../helpers {
  FakeVoice, Utterance, expect_clear_speech, night_tab, on_air, read_captions, winner,
}
import ../rules/arrangement { Arrangement, Plan }
import ../rules/book { Book }
import ../rules/pieces { Piece }
import ./programme { Programme }

with test_tabs, Voice = FakeVoice {}

test "pausing, jumping, skipping, stopping and switching off each silence a line at once" {
  tab = on_air(winner, is_spoken: true)
  wait(1s)
  expect Voice.heard.map(it => it.is_whole) == [true]
  tab.click(each("Pause", "Replay", "Skip to the loaf", "Stop and rearrange", "Spoken commentary"))
  expect Voice.heard.map(it => it.is_whole) == [false]
}

test "at 0.4 seconds a word, the memory, the try, the knock, the result, the ruling and the replay are heard" {
  set_time_limit(2m)
  tab = on_air(winner, is_spoken: true)
  wait(65s)
  lines: List<Text> = [
    "It spent one whole August forgotten in the fridge, and came back to the finest rye season I ever saw.",
    "This is try 1.",
    "Oh, that’s a proper clang. She won’t lie there long.",
    "She’s up, at 4:09. That’s 4 minutes after the peak.",
    "First in the book, so that’s the one to beat.",
    "Watch it again. Head still, rim through the line. I’d put that beside anything from the rye seasons.",
  ]
  expect Voice.heard.filter(it => it.is_whole and lines.has(it.words)).map(it => it.words) == lines
  expect tab.is_visible("136 mm")
}

const morning_ruling = "First in the book, so that’s the one to beat. One could call it a focaccia. But one would know, Marjorie. One would know."

test "Desmond rules on a balanced lid in the morning, and stops when it's left" {
  tab = on_air(Plan {}, is_spoken: true)
  tab.click("Skip to the loaf")
  wait(1s)
  expect tab.is_visible(morning_ruling) and Voice.heard.last()?.words == morning_ruling
  expect Voice.heard.map(it => it.is_whole) == [false, true]
  tab.click("Try again")
  expect Voice.heard.map(it => it.is_whole) == [false, false]
}

test "in each kind of broadcast, only a line that falls during the roll may go unspoken" {
  set_time_limit(3m)
  pin = Piece { utensil: :pin, x: 405, y: 340, angle: 30 }
  board = Piece { utensil: :board, x: 185, y: 250, angle: 90 }

  // These are a win, a call that falls during "And it's away", a miss, no room and no topple.
  (plan, per_word) = each(
    (winner, 100ms),
    (Plan { coins: [3, 3, 4], pieces: [pin] }, 600ms),
    (Plan { coins: [3, 3] }, 400ms),
    (Plan { coins: [3], pieces: [board] }, 400ms),
    (Plan {}, 400ms),
  )
  Voice.per_word = per_word
  seen = read_captions(on_air(plan, is_spoken: true), css(".scorecard"))
  expect_clear_speech(Voice.heard, seen)

  show = Programme(Arrangement(:monday, plan: plan))
  (cues, spoken) = (script.write(show, Book()), Voice.heard.map(it => it.words))
  rolling =
    cues.filter(it => show.start_of(:roll) < it.at <= show.start_of(:roll) + show.roll.seconds())
  var due = cues.filter(it => spoken.has(it.words) or not rolling.has(it)).map(it => it.words)
  if not show.topples() { due.push(morning_ruling) }
  expect spoken == due
  expect cues.filter(cue => not seen.any(it => it.lines.has(cue.words))) == []
}

test "a voice that never finishes gets 15 seconds a line, and doesn't slow the roll" {
  set_time_limit(3m)
  Voice.per_word = 1h
  tab = on_air(winner, is_spoken: true)

  // During a wait the fake's clock lags by up to a frame, so the exact limit is timed from here.
  wait(14999ms)
  expect Voice.heard.map(it => it.is_whole) == [true]
  wait(1ms)
  expect Voice.heard.map(it => it.is_whole) == [false, true]

  wait(55s)
  expect becomes_true(10s, () => tab.is_visible("And it’s away, at 4:00."))
  away = Clock.now()
  expect becomes_true(10s, () => tab.is_visible("76%"))
  rolled = Programme(Arrangement(:monday, plan: winner)).roll.seconds()
  expect (F64((Clock.now() - away).ms()) / 1000.0).is_near(rolled, 0.3)

  wait(76s)
  expect tab.is_visible("136 mm")
  expect Voice.heard.size == 10 and Voice.heard.all(it => 14750ms <= it.end - it.start <= 15s)
}

test "a missing voice holds nothing up" {
  set_time_limit(2m)
  Voice.per_word = 0s
  tab = on_air(winner, is_spoken: true)
  tab.click("The roll")
  wait(17.5s)
  expect tab.is_visible("136 mm")
}

// The first word of each line that was begun, and whether it was left to finish.
fn openings(heard: [Utterance]) -> List<(Text, Bool)> {
  heard.map(it => (Text(it.words.cut(' ').0), it.is_whole))
}

test "a line that a pause cuts off is said again, and nothing is said meanwhile" {
  tab = on_air(winner, is_spoken: true)
  wait(1s)
  tab.click("Pause")
  wait(1m)
  tab.click("Resume")
  wait(9s)
  expect openings(Voice.heard) == [("Monday", false), ("Monday", true), ("It", true)]
}

test "after a jump the voices start from there, even if it's back to the same line" {
  tab = on_air(winner, is_spoken: true)
  for segment in ["The rise", "Replay", "The rim"] {
    wait(1s)
    tab.click(segment)
  }

  expect openings(Voice.heard)
    == [("Monday", false), ("Monday", false), ("Watch", false), ("We", true)]
}

test "switching off in any tab ends a wait, and switching on doesn't go back over old lines" {
  Voice.per_word = 1h
  tab = on_air(winner, is_spoken: true)
  tab.click("The rim")
  wait(9s)
  open_tab("/").click("Spoken commentary")
  expect openings(Voice.heard) == [("Monday", false), ("We", false)]
  wait(2s)
  expect tab.is_visible("And it’s away, at 4:00.")
  tab.click("Spoken commentary")
  wait(1s)
  expect Voice.heard.size == 2
  wait(2s)
  expect Voice.heard.size == 3 and tab.is_visible(Voice.heard[2].words)
}

test "while Desmond holds up her waking, the try doesn't count, and then it does at once" {
  tab = on_air(winner, is_spoken: true)
  tab.click("The roll")
  while not Voice.heard.any(it => it.words.starts_with("She’s up")) {
    expect tab.is_disabled(night_tab("Tue"))
    wait(250ms)
  }

  expect tab.is_enabled(night_tab("Tue")) and tab.count(css(".baker.awake")) == 1
}
