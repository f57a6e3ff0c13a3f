// Fits the commentary to what happens in a broadcast.
import ../coverage/programme { Programme }
import ../rules/book { Book }
import ../rules/coins
import ../rules/dough { Knock, Verdict, clock_text }
import ../rules/entry { Entry }
import ../rules/roll { name_of, seconds_of }
import ../wording { before_or_after_peak, early_or_late }
import ./phrases

// Calls that are closer together than this couldn't be read.
const breath_seconds = 0.7

pub type Speaker = marjorie | desmond

// A call names what the lid strikes as it rolls.
pub data Cue { at: F64, speaker: Speaker, words: Text, is_call: Bool = false }

fn cue(at: F64, speaker: Speaker, words: Str) -> Cue { Cue { at, speaker, words } }

// The lines vary from one arrangement to the next, but never between two runs of the same one.
fn pick(lines: [Text], programme: Programme, salt: Size = 0) -> Text {
  lines[
    (programme.roll.poses.size + programme.arrangement.coins.sum(it => Int(it)) + salt) % lines.size
  ]
}

// The whole commentary, in the order it's spoken. `book` is the night's scorebook before this try.
pub fn write(programme: Programme, book: Book) -> List<Cue> {
  opening = build_up(programme, book)
  account = account_of(programme) else return opening + stalemate(programme)
  opening + play_by_play(programme, account) + aftermath(programme, account, book)
}

// Which cue the voices go on to, once they've finished one. The roll won't wait for them, so a call
// that fell meanwhile is left to its caption.
pub fn next_to_speak(cues: [Cue], finished: Size, seconds: F64) -> Size {
  // They always move on, and never pass over anything but a call.
  claim result > finished
  claim every i in finished + 1..result { cues.get(i)?.is_call == true }

  var next = finished + 1
  while cues.get(next) is some(line) and line.is_call and line.at <= seconds { next += 1 }
  next
}

fn build_up(programme: Programme, book: Book) -> List<Cue> {
  night = programme.arrangement.night
  stack = programme.arrangement.coins.size.with_noun("coin", "coins")
  rim = programme.start_of(:rim)
  tremble = match coins.topples_toward(programme.arrangement.coins) {
    some(hour) => "We go to the rim. There’s a tremble… it’s leaning toward {hour} o’clock…"
    none => "We go to the rim. It’s lifting… it’s lifting perfectly level…"
  }

  [
    cue(
      0.0,
      :marjorie,
      "{night.day} night, and a hush over the flagstones. {stack} on the lid, and the peak due at {clock_text(night.peak)}.",
    ),
    cue(4.5, :desmond, pick(phrases.memories, programme)),
    cue(7.0, :marjorie, introduction(programme, book)),
    cue(rim, :marjorie, tremble),
    cue(rim + 2.5, :desmond, pick(phrases.rim_remarks, programme)),
  ]
}

fn introduction(programme: Programme, book: Book) -> Text {
  billing = match book.find(programme.arrangement) {
    some(number) => "This is another look at try {number}."
    none => "This is try {book.tries + 1}."
  }

  best = book.best else return billing
  "{billing} The best so far is {title(best)}, {summary(best)}."
}

fn title(entry: Entry) -> Text { "try {entry.number() else return "the earlier loaf"}" }

fn summary(entry: Entry) -> Text {
  match entry.attempt?.ending {
    some(:miss(centimeters)) => "a miss by {centimeters} cm"
    some(:on_bowl) => "which never left the bowl"
    else => early_or_late(entry.loaf)
  }
}

// What Desmond makes of a try, once the baker's awake.
pub fn ruling(programme: Programme, book: Book) -> Text {
  best = book.best else return "First in the book, so that’s the one to beat."
  match book.new_entry(programme.arrangement) {
    none => "Just as before, so {title(best)} is still the best."
    some(entry) if entry.beats(best) => "That has beaten {title(best)}. It’s a new best."
    else => "That hasn’t beaten {title(best)}."
  }
}

fn stalemate(programme: Programme) -> List<Cue> {
  rim = programme.start_of(:rim)
  [
    cue(rim + 5.0, :marjorie, "And there it stays. With no heavy side, it has no reason to fall."),
    cue(rim + 6.5, :desmond, "It’s simply wearing it, Marjorie. Like a hat."),
  ]
}

// What's said of a lid that topples, at each of four moments.
data Account { tipping: Text, stopping: Text, waking: Text, replay: Text }

// A balanced lid has none, since its broadcast ends on the rim.
fn account_of(programme: Programme) -> Account? {
  time = clock_text(programme.lift_time())
  away = "And it’s away, at {time}."
  silence = "No. It’s lying down. Not a whisper from the pan."
  van = "Eight o’clock, and it’s the removal van that wakes her."
  match programme.fate {
    :balanced => none
    :fell_back(obstacle) => Account {
      tipping: "It tips at {time}, but there’s no room to land. It’s back on the bowl.",
      stopping: "No knock, then. It never left the bowl.",
      waking: van,
      replay: "There’s the tip, straight into the {name_of(obstacle)}, and back it goes. You must give a lid somewhere to land.",
    }
    :wedged => Account {
      tipping: "It tips at {time}, but it’s wedged where it lands.",
      stopping: silence,
      waking: van,
      replay: "There’s the tip, and there it stays, wedged. You must give a lid room to roll.",
    }
    :missed => Account {
      tipping: away,
      stopping: silence,
      waking: van,
      replay: "This is as near as it came. You can see it wanting the pan. Wanting isn’t enough at this level.",
    }
    :knocked(knock) => Account {
      tipping: away,
      stopping: knock_remark(knock),
      waking: "She’s up, at {clock_text(programme.wake_time())}. That’s {before_or_after_peak(programme.loaf())}.",
      replay: analysis(programme.loaf().verdict()),
    }
  }
}

table knock_remark(knock: Knock) -> Str {
  10..=30 => "The merest kiss. That will take a while to sink in."
  31..=70 => "A polite knock. She’ll come round in her own time."
  else    => "Oh, that’s a proper clang. She won’t lie there long."
}

table analysis(verdict: Verdict) -> Str {
  :early => "Nothing wrong with the line, as you see. It has simply arrived before the bread."
  :peak  => "Watch it again. Head still, rim through the line. I’d put that beside anything from the rye seasons."
  :late  => "A handsome route, and all the while the dough was going over behind it. Cruel game."
}

fn play_by_play(programme: Programme, account: Account) -> List<Cue> {
  start = programme.start_of(:roll)
  var cues: List<Cue> = [cue(start, :marjorie, account.tipping)]
  for i, clatter in programme.roll.clatters {
    at = start + seconds_of(clatter.tick)
    is_final = clatter.struck is :fixture(:pan | :cat)
    if is_final or at - cues[cues.size - 1].at >= breath_seconds {
      words = pick(phrases.calls(clatter.struck), programme, salt: i)
      cues.push(Cue { at, speaker: :marjorie, words, is_call: true })
    }
  }

  cues
}

fn aftermath(programme: Programme, account: Account, book: Book) -> List<Cue> {
  landed = programme.start_of(:roll) + programme.roll.seconds()
  [
    cue(landed + 0.8, :desmond, account.stopping),
    cue(programme.waking(), :marjorie, account.waking),
    cue(programme.waking() + 2.0, :desmond, ruling(programme, book)),
    cue(programme.start_of(:replay) + 0.5, :desmond, account.replay),
  ]
}
