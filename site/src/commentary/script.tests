import ../helpers { bare }
import ../rules/arrangement { Arrangement, Plan }
import ../rules/dough { Loaf }
import ../rules/forecast { has_chalk_line }
import ../rules/kitchen
import ../rules/nights { Night }
import ../rules/pieces { Piece }

test "the lines come in order, and all before the broadcast ends" (night: Night, plan: Plan) {
  programme = Programme(Arrangement(night, plan: plan))
  cues = write(programme, Book())
  for i in 1..cues.size { expect cues[i - 1].at <= cues[i].at < programme.length() }
}

test "the rim cam sends the lid off exactly when it ends up on the floor, as Marjorie does if it rolls" {
  (night, hour) = (each(Night.all), each(coins.hours))
  for other in coins.hours {
    programme = Programme(Arrangement(night, plan: Plan { coins: [hour, other] }))
    is_off = programme.roll.rest is some(rest) and rest.distance_to(kitchen.on(night).bowl) > 40.0
    expect write(programme, Book()).any(it => it.words.contains("it’s away"))
      == (is_off and has_chalk_line(programme.roll))
    expect programme.tipped(programme.length()) == if is_off { 1.0 } else { 0.0 }
    expect programme.tipped(programme.start_of(:rim)) == 0.0
  }
}

test "Marjorie gives the true times" {
  said = write(Programme(bare([2, 2, 2, 3])), Book()).map(it => it.words)
  expect said.has("And it’s away, at 4:00.")
  expect said.has("She’s up, at 4:09. That’s 4 minutes after the peak.")
}

test "a miss is called as a miss" {
  said = write(Programme(bare([9])), Book()).map(it => it.words)
  expect said.has("Eight o’clock, and it’s the removal van that wakes her.")
}

test "Desmond says how hard the knock was, and in the replay how it was timed" {
  (stacked, knock, replay): (List<coins.Hour>, Text, Text) = each(
    ([3, 1], "The merest kiss.", "arrived before the bread"),
    ([3, 2, 2, 2], "a proper clang.", "beside anything from the rye seasons"),
    ([3, 2, 2, 1, 1], "a proper clang.", "the dough was going over"),
    ([3, 3], "Not a whisper", "as near as it came"),
  )
  cues = write(Programme(bare(stacked)), Book())
  [.., on_knock, _, on_replay] = cues.filter(it => it.speaker == :desmond) else panic("he's silent")
  expect on_knock.words.contains(knock) and on_replay.words.contains(replay)
}

expect knock_remark(50).starts_with("A polite knock.")

test "calls only fall while the lid rolls, when nothing waits for the voices" (
  night: Night,
  plan: Plan,
) {
  programme = Programme(Arrangement(night, plan: plan))
  start = programme.start_of(:roll)
  end = start + programme.roll.seconds()
  expect write(programme, Book()).all(it => not it.is_call or start < it.at <= end)

  // The topple takes a second, and the last wobble 1.2.
  if programme.topples() {
    expect not programme.waits_for_voices(start - 1.0, end + 1.2)
  }
}

test "Desmond's remarks fit a lid that had no room to land" {
  plan = Plan { coins: [3], pieces: [Piece { utensil: :board, x: 185, y: 250, angle: 90 }] }
  cues = write(Programme(Arrangement(:monday, plan: plan)), Book())
  [.., on_knock, _, on_replay] = cues.filter(it => it.speaker == :desmond) else panic("he's silent")
  expect on_knock.words == "No knock, then. It never left the bowl."
  expect on_replay.words
    == "There’s the tip, straight into the board, and back it goes. You must give a lid somewhere to land."
}

// A line that suits a lid on the floor can't suit one on the bowl, unless it's about the baker
// or the book.
test "after the tip, a lid that falls back and one that rolls share no line but the van's and the book's" {
  var on_bowl = Set<Text>(), on_floor = Set<Text>()
  for night in Night.all {
    for hour in coins.hours {
      for count in 1..=5 {
        programme = Programme(Arrangement(night, plan: Plan { coins: List.filled(count, hour) }))
        edit lines = if programme.roll.fell_back { on_bowl } else { on_floor }
        for line in write(programme, Book()) {
          if line.at >= programme.start_of(:roll) { lines.add(line.words) }
        }
      }
    }
  }

  expect not on_bowl.is_empty()
  for words in on_bowl {
    expect on_floor.has(words) == (words.contains("removal van") or words.contains("in the book"))
  }
}

// What Marjorie and Desmond say of the last of these tries.
fn on_the_book(saved: Int?, tries: List<List<coins.Hour>>) -> (Text, Text) {
  var book = Book(saved: saved.map(minutes_late => Loaf { minutes_late }))
  for stacked in tries[..tries.size - 1] { book.enter(bare(stacked)) }
  programme = Programme(bare(tries[tries.size - 1]))
  (introduction(programme, book), ruling(programme, book))
}

test "Marjorie gives the try and the best so far, and Desmond says whether it has beaten that" {
  expect on_the_book(none, [[3, 3]])
    == ("This is try 1.", "First in the book, so that’s the one to beat.")
  expect on_the_book(none, [[3, 3, 3], [3, 3], [2, 2, 2]])
    == ("This is try 3. The best so far is try 2, a miss by 43 cm.", "That hasn’t beaten try 2.")
  expect on_the_book(none, [[], [1]])
    == (
      "This is try 2. The best so far is try 1, which never left the bowl.",
      "That has beaten try 1. It’s a new best.",
    )
  expect on_the_book(none, [[3, 3, 4], [2, 2, 2, 2]])
    == ("This is try 2. The best so far is try 1, 5 minutes late.", "That hasn’t beaten try 1.")
  expect on_the_book(3, [[2, 2, 2, 3]])
    == (
      "This is try 1. The best so far is the earlier loaf, 3 minutes late.",
      "That hasn’t beaten the earlier loaf.",
    )
  expect on_the_book(3, [[2, 2, 2, 3], [1, 4, 4]]).1
    == "That has beaten the earlier loaf. It’s a new best."
}

test "a try that's in the book is another look, and never a new best" {
  expect on_the_book(none, [[3, 3, 4], [2, 2, 2, 2], [4, 3, 3]])
    == (
      "This is another look at try 1. The best so far is try 1, 5 minutes late.",
      "Just as before, so try 1 is still the best.",
    )
}

test "the try is introduced in the build-up, and only ruled on once she's awake" (
  night: Night,
  plan: Plan,
) {
  programme = Programme(Arrangement(night, plan: plan))
  cues = write(programme, Book())
  expect cues.any(it => it.words == "This is try 1." and it.at < programme.start_of(:rim))
  rulings = cues.filter(it => it.words == ruling(programme, Book()))
  expect rulings.is_empty() != programme.topples() and rulings.all(it => programme.has_woken(it.at))
}
