import test_tabs { BrowserTab, css, open_tab, wait }
import ../helpers { FakeVoice, stack }

with test_tabs, Voice = FakeVoice {}

// These four coins lift the lid at 4:00, and curl it into the pan three seconds later.
fn on_air() -> BrowserTab {
  tab = open_tab("/")
  tab.set_frame_rate(4)
  stack(tab, [2, 2, 2])
  for step in ["Spoken commentary", "Play"] { tab.click(step) }
  tab
}

test "pausing, jumping, skipping, stopping and switching off each silence a line at once" {
  tab = on_air()
  wait(1s)
  expect Voice.heard.map(it => it.is_whole) == [true]
  tab.click(each("Pause", "Replay", "Skip to the loaf", "Stop and rearrange", "Spoken commentary"))
  expect Voice.heard.map(it => it.is_whole) == [false]
}

test "at 0.4 seconds a word, the memory, the knock, the result and the replay are all heard" {
  set_time_limit(2m)
  tab = on_air()
  wait(65s)
  lines: List<Text> = [
    "It spent one whole August forgotten in the fridge, and came back to the finest rye season I ever saw.",
    "Oh, that’s a proper clang. She won’t lie there long.",
    "She’s up, at 4:09. That’s 4 minutes after the peak.",
    "Watch it again. Head still, rim through the line. I’d put that beside anything from the rye seasons.",
  ]
  expect Voice.heard.filter(it => it.is_whole and lines.has(it.words)).map(it => it.words) == lines
  expect tab.is_visible("136 mm")
}
