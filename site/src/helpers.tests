import json
import test_tabs { BrowserTab, css, open_blank_tab, wait }
import ./commentary/script { Cue }
import ./coverage/voices { Voice }
import ./rules/arrangement { Plan }
import ./rules/dough { Loaf }
import ./rules/geometry { Vector }
import ./rules/nights { Night }
import ./rules/season { Season }

// Opens the page in a browser that has saved this season.
pub fn open_season(season: Season) -> BrowserTab {
  tab = open_blank_tab()
  tab.store(:local, "season", json.encode(season))
  tab.visit("/")
  tab
}

// Every night before this one is won.
pub fn open_night(night: Night, plan: Plan) -> BrowserTab {
  var season = Season {
    best: Map.of(Night.all[..Int(night)], it => (it, Loaf { minutes_late: 0 })),
  }

  season.plans[night] = plan
  open_season(season)
}

pub fn stack(tab: BrowserTab, hours: [Int]) {
  for hour in hours { tab.click("Add a coin at {hour} o’clock") }
}

// The points of a polyline.
pub fn line(tab: BrowserTab, selector: Str) -> List<Vector> {
  text = tab.attribute(css(selector), "points") else panic("that isn't a polyline")
  text.words().list().map(parse_point)
}

// Where a drawing has been put.
pub fn position(tab: BrowserTab, selector: Str) -> Vector {
  text = tab.attribute(css(selector), "transform") else panic("that has no transform")
  parse_point(text.cut(')').0.strip_prefix("translate(") else panic("that isn't moved"))
}

fn parse_point(point: Str) -> Vector {
  (x, y) = point.cut(',')
  Vector { x: x.to_float() else panic("no x"), y: y?.to_float() else panic("no y") }
}

// Moves the pointer to a place on the kitchen floor.
pub fn point_to(tab: BrowserTab, x: F64, y: F64) { tab.point_at(css("#floor"), x, y) }

pub fn bake(tab: BrowserTab) {
  tab.click("Play")
  tab.click("Skip to the loaf")
}

// Leaves only these coins on the lid, and nothing on the floor.
pub fn restack(tab: BrowserTab, hours: [Int]) {
  tab.click("Clear everything")
  stack(tab, hours)
}

pub fn leave_morning(tab: BrowserTab) {
  tab.click(if tab.is_visible("Rearrange") { "Rearrange" } else { "Try again" })
}

// Plays these coins alone, cuts the loaf, and comes back to the kitchen.
pub fn try_coins(tab: BrowserTab, hours: [Int]) {
  restack(tab, hours)
  bake(tab)
  leave_morning(tab)
}

// Opens the book, reads each entry apart from its two buttons, and closes it.
pub fn read_book(tab: BrowserTab) -> List<Text> {
  tab.click("Scorebook")
  var entries = List<Text>()
  for row in 1..=tab.count(css(".scorebook .name")) {
    parts = tab.texts(css("tbody tr:nth-child({row}) :is(.name, .badge, .figure, b)"))
    entries.push(parts.filter(it => it != "").join(", "))
  }

  tab.click("Scorebook")
  entries
}

// Whether all of it shows between the picture and the controls, which both stay put on a phone.
pub fn is_uncovered(tab: BrowserTab, target: Str) -> Bool {
  (box, picture) = (tab.bounding_box(target), tab.bounding_box(css(".screen")))
  picture.y + picture.height <= box.y and box.y + box.height <= tab.bounding_box(css(".controls")).y
}

pub fn night_tab(day: Str) -> Text { css("[role=tab]", text: day) }
pub fn tonight(tab: BrowserTab) -> Text { tab.texts(css("[role=tab][aria-selected=true]"))[0] }

pub data Utterance { words: Text, start: Moment, end: Moment, is_whole: Bool = true }

// A voice that notes each line that it's given, and whether it was cut off.
pub data FakeVoice { per_word: Duration = 400ms, heard: List<Utterance> = [] }

pub FakeVoice is Voice {
  fn start(edit self, cue: Cue) {
    length = @per_word * cue.words.words().list().size
    @heard.push(Utterance { words: cue.words, start: Clock.now(), end: Clock.now() + length })
  }

  fn is_speaking(self) -> Bool { @heard.any(line => line.end > Clock.now()) }

  fn hush(edit self) {
    now = Clock.now()
    for edit line in @heard {
      if line.end > now { line = Utterance { ..line, end: now, is_whole: false } }
    }
  }
}

pub data Captions { at: Moment, lines: List<Text> }

// Reads the commentary box four times a second, until the target shows.
pub fn read_captions(tab: BrowserTab, target: Str) -> List<Captions> {
  var seen = List<Captions>()
  while not tab.is_visible(target) {
    seen.push(Captions { at: Clock.now(), lines: tab.texts(css(".booth p")) })
    wait(250ms)
  }

  seen
}

// Each line that was heard was spoken whole and alone, with its caption showing throughout.
pub fn expect_clear_speech(heard: [Utterance], seen: [Captions]) {
  expect heard.filter(it => not it.is_whole) == []
  for i in 1..heard.size { expect heard[i - 1].end <= heard[i].start }
  for said in heard {
    expect seen.filter(it => said.start < it.at < said.end and not it.lines.has(said.words)) == []
  }
}
