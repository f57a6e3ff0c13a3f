import ../rules/arrangement { Arrangement, Plan }
import ../rules/kitchen
import ../rules/nights { Night }
import ../rules/pieces { Piece }

expect timing(Loaf { minutes_late: -1 }) == "1 minute before the peak"
expect timing(Loaf { minutes_late: 12 }) == "12 minutes after the peak"

test "the lines come in order, and all before the broadcast ends" (night: Night, plan: Plan) {
  programme = Programme(Arrangement(night, plan: plan))
  cues = write(programme)
  for i in 1..cues.size { expect cues[i - 1].at <= cues[i].at < programme.length() }
}

test "Marjorie and the rim cam send the lid off exactly when it ends up on the floor" {
  (night, hour) = (each(Night.all), each(coins.hours))
  for other in coins.hours {
    programme = Programme(Arrangement(night, plan: Plan { coins: [hour, other] }))
    is_off = programme.roll.rest is some(rest) and rest.distance_to(kitchen.on(night).bowl) > 40.0
    expect write(programme).any(it => it.words.contains("it’s away")) == is_off
    expect programme.tipped(programme.length()) == if is_off { 1.0 } else { 0.0 }
    expect programme.tipped(programme.start_of(:rim)) == 0.0
  }
}

test "Marjorie gives the true times" {
  said =
    write(Programme(Arrangement(:monday, plan: Plan { coins: [2, 2, 2, 3] }))).map(it => it.words)
  expect said.has("And it’s away, at 4:00.")
  expect said.has("She’s up, at 4:09. That’s 4 minutes after the peak.")
}

test "a miss is called as a miss" {
  said = write(Programme(Arrangement(:monday, plan: Plan { coins: [9] }))).map(it => it.words)
  expect said.has("Eight o’clock, and it’s the removal van that wakes her.")
}

test "Desmond says how hard the knock was, and in the replay how it was timed" {
  (stacked, knock, replay): (List<coins.Hour>, Text, Text) = each(
    ([3, 1], "The merest kiss.", "arrived before the bread"),
    ([3, 2, 2, 2], "a proper clang.", "beside anything from the rye seasons"),
    ([3, 2, 2, 1, 1], "a proper clang.", "the dough was going over"),
    ([3, 3], "Not a whisper", "as near as it came"),
  )
  cues = write(Programme(Arrangement(:monday, plan: Plan { coins: stacked })))
  [.., on_knock, on_replay] = cues.filter(it => it.speaker == :desmond) else panic("he's silent")
  expect on_knock.words.contains(knock) and on_replay.words.contains(replay)
}

expect knock_remark(50).starts_with("A polite knock.")

test "calls only fall while the lid rolls, when nothing waits for the voices" (
  night: Night,
  plan: Plan,
) {
  programme = Programme(Arrangement(night, plan: plan))
  start = programme.start_of(:roll)
  end = start + programme.roll.seconds()
  expect write(programme).all(it => not it.is_call or start < it.at <= end)

  // The topple takes a second, and the last wobble 1.2.
  if programme.topples() {
    expect not programme.waits_for_voices(start - 1.0, end + 1.2)
  }
}

test "Desmond's remarks fit a lid that had no room to land" {
  plan = Plan { coins: [3], pieces: [Piece { utensil: :board, x: 185, y: 250, angle: 90 }] }
  cues = write(Programme(Arrangement(:monday, plan: plan)))
  [.., on_knock, on_replay] = cues.filter(it => it.speaker == :desmond) else panic("he's silent")
  expect on_knock.words == "No knock, then. It never left the bowl."
  expect on_replay.words
    == "There’s the tip, straight into the board, and back it goes. You must give a lid somewhere to land."
}

// A line that suits a lid on the floor can't suit one on the bowl, unless it's about the baker.
test "after the tip, a lid that falls back and one that rolls share no line but the van's" {
  var on_bowl = Set<Text>(), on_floor = Set<Text>()
  for night in Night.all {
    for hour in coins.hours {
      for count in 1..=5 {
        programme = Programme(Arrangement(night, plan: Plan { coins: List.filled(count, hour) }))
        edit lines = if programme.roll.fell_back { on_bowl } else { on_floor }
        for line in write(programme) {
          if line.at >= programme.start_of(:roll) { lines.add(line.words) }
        }
      }
    }
  }

  expect not on_bowl.is_empty()
  for words in on_bowl { expect on_floor.has(words) == words.contains("removal van") }
}
