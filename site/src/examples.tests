// Whole plays, followed from the kitchen to the commentary, the morning and the book.
import test_tabs { open_tab, wait }
import ./helpers {
  add_coins, bake, leave_morning, night_tab, open_night, open_season, read_book, said_from, scores,
  season_at, winner,
}
import ./rules/arrangement { Plan }
import ./rules/pieces { Piece }

with test_tabs

test "the README's example: three more coins at 2 win Monday" {
  tab = open_tab("/")
  add_coins(tab, [2, 2, 2])
  bake(tab)
  expect scores(tab) == ["4:00", "76%", "4:09", "4:05", "136 mm"]
  expect tab.is_visible("She was up 4 minutes after the peak.") and tab.is_enabled(night_tab("Tue"))
}

test "a tea towel that makes her 8 minutes late wins, and one that makes her 9 doesn't" {
  (x, y, figures, headline): (Int, Int, List<Text>, Text) = each(
    (520, 250, ["4:00", "66%", "4:13", "4:05", "132 mm"], "She woke at the peak"),
    (450, 230, ["4:00", "64%", "4:14", "4:05", "100 mm"], "She woke late"),
  )
  tab = open_night(:monday, Plan { ..winner, pieces: [Piece { utensil: :towel, x, y }] })
  bake(tab)
  expect scores(tab) == figures and tab.is_visible(headline)
  expect tab.is_enabled(night_tab("Tue")) == (headline == "She woke at the peak")
}

test "a waking on the very minute has one wording on air and in the morning, and another in the book" {
  set_time_limit(2m)
  tab = open_season(season_at(:tuesday))
  for step in ["Hint", "Set it all up"] { tab.click(step) }
  expect said_from(tab, "The roll").has("She’s up, at 4:20. That’s on the very minute of the peak.")
  expect tab.is_visible("She was up on the very minute of the peak.")
  leave_morning(tab)
  expect read_book(tab) == ["Try 1, Best, Desmond’s, 4, 49%, 4:20, right on the peak, 140 mm"]
  tab.click("Play")
  wait(8s)
  expect tab.is_visible(
    "This is another look at try 1. The best so far is try 1, right on the peak."
  )
}

test "a lid that finds the cat was away, and is a miss with a track to steer by" {
  set_time_limit(2m)
  tab = open_night(:monday, Plan { coins: [2, 2, 4] })
  said = said_from(tab, "The roll")
  expect said.has("And it’s away, at 3:40.") and said.has("Oh, dear. It’s found the cat.")
  expect said.has("No. It’s lying down. Not a whisper from the pan.")
  expect scores(tab) == ["3:40", "none", "17 cm", "8:00", "4:05", "40 mm"]
  expect tab.is_visible("The lid missed the pan. Its track is still in the flour, to steer by.")
}

test "a balanced lid is worn like a hat, and never leaves the bowl" {
  set_time_limit(2m)
  tab = open_night(:monday, Plan { coins: [3, 9] })
  said = said_from(tab, "The rim")
  expect said.has("We go to the rim. It’s lifting… it’s lifting perfectly level…")
  expect said.has("And there it stays. With no heavy side, it has no reason to fall.")
  expect said.has("It’s simply wearing it, Marjorie. Like a hat.")
  leave_morning(tab)
  expect read_book(tab)
    == ["Try 1, Best, Your own best, 2, none, 8:00, 235 minutes late, 40 mm, Never left the bowl"]
}

test "a lid that tips into a box goes back, and never leaves the bowl either" {
  set_time_limit(2m)
  tab = open_night(:friday, Plan { coins: [12] })
  expect said_from(tab, "The roll").has(
    "There’s the tip, straight into the box, and back it goes. You must give a lid somewhere to land."
  )
  expect tab.is_visible("The lid had no room to land. Topple it toward open floor.")
  leave_morning(tab)
  expect read_book(tab)
    == ["Try 1, Best, Your own best, 1, none, 8:00, 160 minutes late, 40 mm, Never left the bowl"]
}
