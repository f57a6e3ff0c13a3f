import codec
import test_tabs { BrowserTab, css, open_tab, wait }
import ../helpers { bake, line, on_air, open_night, said_from, scores, set_coins, win_monday }
import ../rules/arrangement { Arrangement, Plan }
import ../rules/coins
import ../rules/forecast { has_chalk_line }
import ../rules/geometry { Vector }
import ../rules/kitchen
import ../rules/nights { Night }
import ../rules/pieces { Angle, Piece }

with test_tabs

fn is_drawn_at(tab: BrowserTab, height: Int) -> Bool {
  tab.attribute(css(".loaf .crust"), "d")?.starts_with("M0 -{height}C") == true
    and tab.attribute(css(".pointer"), "d")?.starts_with("M0 -{height}l") == true
}

test "a waking at the peak makes a tall loaf, and leads on to the next night" {
  tab = open_tab("/")
  win_monday(tab)
  expect tab.is_visible("She woke at the peak")
    and tab.is_visible("She was up 4 minutes after the peak.")
  expect scores(tab) == ["4:00", "76%", "4:09", "4:05", "136 mm"] and is_drawn_at(tab, 136)
  expect tab.attribute(css(".span"), "d") == "M249 46H249" and tab.count(css(".rosette")) == 0
  tab.click("On to Tuesday")
  expect tab.texts(css(".figures .peak")) == ["4:20"] and line(tab, ".track").is_empty()
}

test "a coin too few wakes her early" {
  tab = open_tab("/")
  set_coins(tab, [2, 2, 3])
  bake(tab)
  expect tab.is_visible("She woke early") and not tab.is_visible("On to Tuesday")

  // An arc of 613 units leaves the lid with 75% of its speed.
  expect scores(tab) == ["3:40", "75%", "3:50", "4:05", "97 mm"] and is_drawn_at(tab, 97)
}

test "a miss leaves her to the van, and leaves a track to steer by" {
  tab = open_tab("/")
  set_coins(tab, [3, 12, 12, 12])
  bake(tab)
  expect tab.is_visible("She woke late")
  expect scores(tab) == ["4:00", "none", "473 cm", "8:00", "4:05", "40 mm"] and is_drawn_at(tab, 40)
  tab.click("Try again")
  expect line(tab, ".track")[..30] == line(tab, ".chalk")[..30]

  // The pan is at (780, 340), and its radius and the lid's add up to 46.
  gaps = line(tab, ".track").map(at => (at.x - 780.0).hypot(at.y - 340.0) - 46.0)
  expect gaps.min()?.ceil() == 473.0
}

test "the scorecard says how near a miss came, or that the lid never left the bowl" {
  expect scores(morning_after([3, 3])) == ["3:20", "none", "43 cm", "8:00", "4:05", "40 mm"]
  expect scores(morning_after([3, 9]))
    == ["3:20", "none", "never left the bowl", "8:00", "4:05", "40 mm"]
}

test "watching it all, at any frame rate, ends just as skipping does" {
  set_time_limit(3m)
  tab = open_tab("/")
  win_monday(tab)
  skipped = scores(tab)
  tab.set_frame_rate(each(4, 13))
  tab.click("Watch it again")
  wait(35s)
  expect scores(tab) == skipped
}

// On Monday, with these coins, the lid reaches the pan by itself.
table coins_for(verdict: Verdict) -> List<Int> {
  :early => [2, 2, 3]
  :peak  => [2, 2, 2, 3]
  :late  => [1, 1, 2, 2, 3]
}

fn morning_after(hours: [Int]) -> BrowserTab {
  tab = open_tab("/", browser: hours.map(hour => "{hour}").join("-"))
  set_coins(tab, hours)
  bake(tab)
  tab
}

// `paleness` adds up the crust's red, green and blue, and `warmth` is its red less its blue.
data Drawn { width: F64, hole: F64, has_ear: Bool, paleness: Int, warmth: Int }

fn drawn(verdict: Verdict) -> Drawn {
  tab = morning_after(coins_for(verdict))
  fill = tab.attribute(css(".loaf .crust"), "fill") else panic("the crust has no color")
  some([red, green, blue]) = codec.from_hex(fill[1..]) else panic("that isn't a color")
  wait(3s)
  Drawn {
    width: tab.bounding_box(css(".loaf .crust")).width,
    hole: tab.bounding_box(css(".loaf .hole:last-of-type")).width,
    has_ear: tab.count(css(".loaf .ear")) == 1,
    paleness: Int(red) + green + blue,
    warmth: Int(red) - blue,
  }
}

test "an early loaf is small, pale and tight, a late one flat and gray, and only a win has an ear" {
  set_time_limit(2m)
  (early, peak, late) = (drawn(:early), drawn(:peak), drawn(:late))
  expect early.width < 0.8 * peak.width and late.width > 1.2 * peak.width
  expect early.hole < late.hole < peak.hole
  expect early.paleness > late.paleness > peak.paleness
  expect late.warmth < min(early.warmth, peak.warmth)
  expect [early.has_ear, peak.has_ear, late.has_ear] == [false, true, false]
}

// The headline, the timing and the advice, and then Marjorie and Desmond.
fn words(tab: BrowserTab) -> List<Text> {
  tab.texts(css(".report h2")) + tab.texts(css(".report p")) + tab.texts(css(".booth p"))
}

test "an early morning is called early, and the advice is to delay her" {
  tab = morning_after(coins_for(:early))
  expect words(tab) == [
    "She woke early",
    "She was up 15 minutes before the peak.",
    "Add a coin, or slow the lid for a softer knock.",
    "Small, pale and tight in the crumb. It had more to give, and no time to give it.",
    "It will make somebody a very good doorstop. And they are moving house.",
  ]
  expect tab.is_visible("what it might have been")
  expect tab.count(css(".trophy[aria-label=early]")) == 1
}

test "a late morning is called late, and the advice is to hurry her" {
  tab = morning_after(coins_for(:late))
  expect words(tab) == [
    "She woke late",
    "She was up 25 minutes after the peak.",
    "Take a coin off, or reach the pan with more speed.",
    "It rose, it waited, and it sat back down. Flat, grey, and rather sour.",
    "One could call it a focaccia. But one would know, Marjorie. One would know.",
  ]
  expect scores(tab) == ["4:20", "74%", "4:30", "4:05", "92 mm"] and is_drawn_at(tab, 92)
  expect tab.is_visible("what it might have been") and not tab.is_visible("On to Tuesday")
  expect tab.count(css(".trophy[aria-label=late]")) == 1
}

test "a win is praised, and only one within a minute is told of its rosette" {
  tab = morning_after(coins_for(:peak))
  expect words(tab) == [
    "She woke at the peak",
    "She was up 4 minutes after the peak.",
    "Anything within 8 minutes wins the night. Within one earns a rosette.",
    "Tall, open in the crumb, and just look at that ear. You can hear the crust singing.",
    "She thinks she woke by herself. It would never dream of telling her.",
  ]
  expect not tab.is_visible("what it might have been")
  for step in ["Rearrange", "Hint", "Set it all up"] { tab.click(step) }
  bake(tab)
  expect words(tab)[2] == "Within a minute, and that earns a rosette."
}

test "after a silent pan, the advice is about the lid and not the timing" {
  expect words(morning_after([3, 12, 12, 12]))[..3] == [
    "She woke late",
    "She was up 235 minutes after the peak.",
    "The lid missed the pan. Its track is still in the flour, to steer by.",
  ]
  expect words(morning_after([3, 9]))[2] == "The lid never fell. Make one side of it heavier."
}

test "a lid with no room to land is broadcast as a miss, and the advice says why" {
  set_time_limit(2m)
  plan = Plan { coins: [3], pieces: [Piece { utensil: :board, x: 185, y: 250, angle: 90 }] }
  tab = on_air(plan, frame_rate: 5)
  tab.click("The roll")
  wait(4s)
  expect tab.is_visible("Eight o’clock, and it’s the removal van that wakes her.")
  wait(12s)
  expect words(tab)[2] == "The lid had no room to land. Topple it toward open floor."
}

test "a wedged lid is called wedged, and the advice is to give it room" {
  set_time_limit(2m)
  tab = open_night(:wednesday, Plan { coins: [9] })
  expect tab.is_visible("The lid is wedged where it lands, and can’t roll.")
  said = said_from(tab, "The roll")
  expect said.has("It tips at 3:00, but it’s wedged where it lands.")
  expect said.has("There’s the tip, and there it stays, wedged. You must give a lid room to roll.")
  expect not said.any(it => it.contains("it’s away") or it.contains("wanting the pan"))
  expect words(tab)[2] == "The lid was wedged where it landed. Give it room to roll."
  expect scores(tab) == ["3:00", "none", "516 cm", "8:00", "4:45", "40 mm"]
  expect words(tab)[1] == "She was up 195 minutes after the peak."
}

test "a lid that rolls and misses is away, wants the pan, and leaves a track to steer by" {
  set_time_limit(2m)
  tab = open_night(:monday, Plan { coins: [3, 3] })
  said = said_from(tab, "The roll")
  expect said.has("And it’s away, at 3:20.") and said.any(it => it.contains("wanting the pan"))
  expect words(tab)[2] == "The lid missed the pan. Its track is still in the flour, to steer by."
}

// A board is laid this far from the bowl, where it may wedge the lid or leave it no room to land.
type Nearby = Int where -140 <= it <= 140

// Returns whether the dial calls it wedged.
fn check_wording(arrangement: Arrangement) -> Bool {
  programme = Programme(arrangement)
  is_stuck =
    programme.topples() and not programme.roll.fell_back and not has_chalk_line(programme.roll)
  cues = script.write(programme, Book())
  opening = cues.first_where(it => it.at >= programme.start_of(:roll))?.words else ""
  for line in [opening, cues[cues.size - 1].words, advice(programme)] {
    expect line.contains("wedged") == is_stuck
    expect not is_stuck or ["away", "wanting", "steer"].all(word => not line.contains(word))
  }

  is_stuck
}

test "the call, the replay and the advice say wedged exactly when the dial does" {
  var wedged = 0
  for night in Night.all {
    for hour in coins.hours {
      for other in coins.hours {
        if check_wording(Arrangement(night, plan: Plan { coins: [hour, other] })) { wedged += 1 }
      }
    }
  }

  expect wedged > 0
}

test "they agree with the dial about a lid that meets a board beside the bowl, too" (
  night: Night,
  plan: Plan,
  east: Nearby,
  south: Nearby,
  angle: Angle,
) {
  var arrangement = Arrangement(night, plan: plan)
  board = Piece { utensil: :board, x: 0, y: 0, angle }
  arrangement.lay(board.moved_to(kitchen.on(night).bowl + Vector(east, south)))
  _ = check_wording(arrangement)
}
