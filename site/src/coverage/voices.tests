import test_tabs { BrowserTab, css, open_tab, wait }
import ../helpers { FakeVoice, stack }

with test_tabs, Voice = FakeVoice {}

// These four coins lift the lid at 4:00, and curl it into the pan three seconds later.
fn on_air() -> BrowserTab {
  tab = open_tab("/")
  tab.set_frame_rate(4)
  stack(tab, [2, 2, 2])
  for step in ["Spoken commentary", "Play"] { tab.click(step) }
  tab
}

test "pausing, jumping, skipping, stopping and switching off each silence a line at once" {
  tab = on_air()
  wait(1s)
  expect Voice.heard.map(it => it.is_whole) == [true]
  tab.click(each("Pause", "Replay", "Skip to the loaf", "Stop and rearrange", "Spoken commentary"))
  expect Voice.heard.map(it => it.is_whole) == [false]
}
