// What's in sight on each shape of screen.
import test_tabs { css, open_tab }
import ./helpers { bake, is_uncovered, open_night }
import ./rules/arrangement { Plan }
import ./rules/coins { Hour }
import ./rules/nights { Night }

with test_tabs

test "every stage fits a phone" {
  tab = open_tab("/")
  tab.resize(360, 740)
  for step in ["Play", "Skip to the loaf", "Try again"] {
    tab.click(step)
    expect not tab.overflows_horizontally(css("html"))
  }
}

test "the loaf is in sight on a phone that's held sideways" {
  tab = open_tab("/")
  tab.resize(844, 390)
  bake(tab)
  loaf = tab.bounding_box(css(".loaf .crust"))
  expect loaf.y + loaf.height <= tab.bounding_box(css(".controls")).y
}

test "each stage opens with its whole picture in sight, on any shape of screen" {
  set_time_limit(2m)
  (width, height) = each((360, 640), (667, 375), (932, 430), (820, 1180), (880, 600), (1366, 650))
  tab = open_tab("/")
  tab.resize(width, height)
  for step in ["Play", "Skip to the loaf", "Try again"] {
    tab.click(step)
    picture = tab.bounding_box(css(".screen"))
    expect picture.width >= 320.0 and 0.0 <= picture.y <= F64(height) - picture.height
    expect not picture.overlaps(tab.bounding_box(css(".controls")))
  }
}

test "a phone opens on the kitchen, the whole dial, its warning, the two times, the advice and Play" {
  set_time_limit(2m)
  (night, coins, warning, advice): (Night, List<Hour>, Text, List<Text>) = each(
    (:monday, [3], "curls", ["Too soon. Each coin holds it 20 minutes longer."]),
    (:wednesday, [9], "wedged", ["Too soon. Each coin holds it 20 minutes longer."]),
    (:friday, [12], "no room", ["Too soon. Each coin holds it 20 minutes longer."]),
    (:monday, [], "balanced", ["Too soon. Each coin holds it 20 minutes longer."]),
    (:monday, [6, 6, 6, 12, 3], "curls", ["Too late, however hard it lands. Take a coin off."]),
    (
      :monday,
      [3, 6, 12],
      "curls",
      ["A gentle knock would let her doze until the peak.", "Any knock from 16% to 57% wins."],
    ),
    (
      :monday,
      [3, 3, 3],
      "curls",
      ["A gentle knock would let her doze until the peak.", "Any knock from 16% to 57% wins."],
    ),
    (
      :wednesday,
      [9, 9, 9, 9, 9, 9],
      "wedged",
      ["No time to doze. It will take a firm knock.", "Any knock from 66% to 100% wins."],
    ),
    (
      :friday,
      [12, 12, 12, 12, 12, 12],
      "no room",
      ["Only the faintest tap would let her doze long enough.", "Any knock from 10% to 20% wins."],
    ),
  )
  tab = open_night(night, Plan { coins })
  tab.resize(390, 800)
  tab.reload()
  expect tab.has_text(css(".topple"), warning) and tab.texts(css(".advice, .knocks")) == advice
  for part in [".dial", ".topple", ".figures", "[role=status]:has(.advice)"] {
    expect is_uncovered(tab, css(part))
  }

  play = tab.bounding_box("Play")
  expect tab.bounding_box(css("h1")).y >= 0.0 and play.y + play.height <= 800.0
}

test "on a phone, the drawer stays in sight when a utensil is laid out from it" {
  tab = open_tab("/")
  tab.resize(390, 800)
  tab.click("Lay out a spoon")
  expect is_uncovered(tab, css(".slots")) and tab.bounding_box(css(".screen")).y >= 0.0
}

test "on a phone, Play brings the commentary back into sight" {
  tab = open_tab("/")
  tab.resize(360, 740)
  tab.click("Lay out a spoon")
  expect tab.bounding_box(css("h1")).y < 0.0
  tab.click("Play")
  expect tab.bounding_box(css("h1")).y >= 0.0
  expect not tab.bounding_box(css(".booth")).overlaps(tab.bounding_box(css(".screen")))
}
