import test_tabs { BrowserTab, css, open_tab }
import ../helpers { add_coins, bake, line, open_night, open_season, scores, season_at, set_coins }
import ../rules/arrangement { Plan }
import ../rules/nights { Night }
import ../rules/pieces { Piece }

with test_tabs

test "coins set the time of the lift, and the chart shows when she could wake" {
  tab = open_tab("/")
  expect tab.texts(css(".figures dd")) == ["3:00", "4:05"]
  expect tab.has_text(css(".advice"), "Too soon")
  set_coins(tab, [3, 3, 12])
  expect tab.texts(css(".figures dd")) == ["3:40", "4:05"]
  expect tab.has_text(css(".advice"), "A gentle knock")
  expect tab.attribute(css(".span"), "d") == "M220 46H256"
  expect tab.attribute(css(".peak-band"), "x") == "237"
}

// The forecast's advice for one coin, two coins and so on.
fn advice_up_to(tab: BrowserTab, count: Int) -> List<Text> {
  var said = List<Text>()
  for _ in 0..count {
    said += tab.texts(css(".advice"))
    add_coins(tab, [2])
  }

  said
}

test "the forecast asks for the faintest tap on Tuesday, but not on Monday, when none would do" {
  too_soon = "Too soon. Each coin holds it 20 minutes longer."
  faint = "Only the faintest tap would let her doze long enough."
  gentle = "A gentle knock would let her doze until the peak."
  firm = "No time to doze. It will take a firm knock."
  too_late = "Too late, however hard it lands. Take a coin off."

  expect advice_up_to(open_tab("/"), 5) == [too_soon, too_soon, gentle, firm, too_late]
  expect advice_up_to(open_season(season_at(:tuesday)), 6)
    == [too_soon, too_soon, faint, gentle, firm, too_late]
}

test "the forecast gives the softest and hardest knocks that win, unless none does" {
  (night, count, figures): (Night, Size, Text?) = each(
    (:monday, 2, none),
    (:monday, 3, "16% to 57%"),
    (:monday, 4, "66% to 100%"),
    (:monday, 5, none),
    (:tuesday, 3, "10% to 20%"),
    (:tuesday, 4, "28% to 70%"),
    (:tuesday, 5, "78% to 100%"),
  )
  tab = open_night(night, Plan { coins: List.filled(count, Hour(3)) })
  expect tab.texts(css(".knocks")).first() == figures.map(it => "Any knock from {it} wins.")
}

test "a gentle knock that's outside the figures loses, and the forecast doesn't give it away" {
  pin = Piece { utensil: :pin, x: 405, y: 340, angle: 30 }
  tab = open_night(:monday, Plan { coins: [3, 3, 4], pieces: [pin] })
  expect tab.screen().words().list().filter(word => word.has('%')) == ["16%", "57%"]
  bake(tab)
  expect tab.is_visible("She woke early")
  expect scores(tab) == ["3:40", "60%", "3:56", "4:05", "100 mm"]
}

test "the dial shows the stacks, and which way they topple the lid" {
  tab = open_tab("/")
  set_coins(tab, [3, 3, 12])
  expect tab.texts(css(".stacked")) == ["×2", "×1"]
  expect tab.has_text(css(".topple"), "toward 2 o’clock")
  expect tab.attribute(css(".lean"), "transform") == "rotate(-27)"
}

test "more coins bend the chalk line, and a balanced lid has none" {
  tab = open_tab("/")

  // After 334 units on a circle of radius 2000 it has drifted 28 south, and on one of 500, 107.
  expect (line(tab, ".chalk")[89].y - 278.0).abs() < 2.0
  add_coins(tab, [3, 3, 3])
  expect (line(tab, ".chalk")[89].y - 357.0).abs() < 2.0
  add_coins(tab, [9, 9, 9, 9])
  expect line(tab, ".chalk").is_empty() and tab.has_text(css(".topple"), "won’t topple")
}

test "the coins run out at twelve" {
  tab = open_tab("/")
  add_coins(tab, [5; 11])
  expect tab.is_visible("12 of 12") and tab.is_disabled("Add a coin at 1 o’clock")
  tab.click("Take a coin from 3 o’clock")
  expect tab.texts(css(".stacked")) == ["×11"] and not tab.is_disabled("Add a coin at 1 o’clock")
}

test "clearing can be undone, and clearing twice is one step" {
  tab = open_tab("/")
  tab.click("Clear everything")
  tab.click("Clear everything")
  expect tab.is_visible("0 of 12")
  tab.click("Undo")
  expect tab.is_visible("1 of 12") and tab.is_disabled("Undo")
}
