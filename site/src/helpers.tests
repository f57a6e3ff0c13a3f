import json
import test_tabs { BrowserTab, css, open_blank_tab, wait }
import ./commentary/script { Cue }
import ./coverage/voices { Voice }
import ./rules/arrangement { Arrangement, Plan }
import ./rules/coins { Hour }
import ./rules/dough { Loaf }
import ./rules/geometry { Vector }
import ./rules/nights { Night }
import ./rules/season { Season }

// On Monday, these four coins lift the lid at 4:00, and curl it into the pan three seconds later.
pub const winner = Plan { coins: [2, 2, 2, 3] }

// Monday, with these coins on the lid and nothing on the floor.
pub fn bare(coins: List<Hour>) -> Arrangement { Arrangement(:monday, plan: Plan { coins }) }

// The first nights of the week have loaves that are this late, from before there were books.
pub fn with_loaves(minutes_late: [Int]) -> Season {
  var season = Season {}
  for i, late in minutes_late { season.best[Night.all[i]] = Loaf { minutes_late: late } }
  season
}

// Every night before this one is won. With no plan, it has its opening coin.
pub fn season_at(night: Night, plan: Plan? = none) -> Season {
  var season = with_loaves(List.filled(Int(night), 0))
  if plan is some(laid) { season.plans[night] = laid }
  season
}

// These have been played on Monday.
pub fn with_tries(plans: [Plan]) -> Season {
  var season = Season {}
  for plan in plans { season.record(Arrangement(:monday, plan: plan)) }
  season
}

// Opens the page in a browser that has this text as its saved season.
pub fn open_save(text: Text?, browser: Str = "tab", is_phone: Bool = false) -> BrowserTab {
  tab = open_blank_tab(browser: browser)
  if is_phone {
    tab.add_touch_screen()
    tab.resize(390, 800)
  }

  tab.store(:local, "season", text)
  tab.visit("/")
  tab
}

pub fn open_season(season: Season) -> BrowserTab { open_save(json.encode(season)) }

pub fn open_night(night: Night, plan: Plan, is_phone: Bool = false) -> BrowserTab {
  open_save(json.encode(season_at(night, plan: plan)), is_phone: is_phone)
}

pub fn stored_season(tab: BrowserTab) -> Season {
  json.decode<Season>(tab.stored(:local, "season") else panic("nothing was saved"))
}

// An open page hears this as another tab's save.
pub fn store_season(tab: BrowserTab, season: Season) {
  tab.store(:local, "season", json.encode(season))
}

// These go on top of what's there, such as a night's opening coin. A test of how a lid plays should
// name all of its coins, with `set_coins` or a plan.
pub fn add_coins(tab: BrowserTab, hours: [Int]) {
  for hour in hours { tab.click("Add a coin at {hour} o’clock") }
}

// Leaves only these coins on the lid, and nothing on the floor.
pub fn set_coins(tab: BrowserTab, hours: [Int]) {
  tab.click("Clear everything")
  add_coins(tab, hours)
}

// The points of a polyline.
pub fn line(tab: BrowserTab, selector: Str) -> List<Vector> {
  text = tab.attribute(css(selector), "points") else panic("that isn't a polyline")
  text.words().list().map(parse_point)
}

// Where a drawing has been put.
pub fn position(tab: BrowserTab, selector: Str) -> Vector {
  text = tab.attribute(css(selector), "transform") else panic("that has no transform")
  parse_point(text.cut(')').0.strip_prefix("translate(") else panic("that isn't moved"))
}

fn parse_point(point: Str) -> Vector {
  (x, y) = point.cut(',')
  Vector { x: x.to_float() else panic("no x"), y: y?.to_float() else panic("no y") }
}

// Moves the pointer to a place on the kitchen floor.
pub fn point_to(tab: BrowserTab, x: F64, y: F64) { tab.point_at(css("#floor"), x, y) }

pub fn bake(tab: BrowserTab) {
  tab.click("Play")
  tab.click("Skip to the loaf")
}

pub fn win_monday(tab: BrowserTab) {
  set_coins(tab, [2, 2, 2, 3])
  bake(tab)
}

// Opens a night and presses Play. `best` is a loaf that the night has already.
pub fn on_air(
  plan: Plan,
  night: Night = :monday,
  best: Loaf? = none,
  frame_rate: Int = 4,
  is_spoken: Bool = false,
) -> BrowserTab {
  var season = season_at(night, plan: plan)
  if best is some(loaf) { season.best[night] = loaf }
  tab = open_season(season)
  tab.set_frame_rate(frame_rate)
  if is_spoken { tab.click("Spoken commentary") }
  for step in [night_tab(night.day[..3]), "Play"] { tab.click(step) }
  tab
}

pub fn leave_morning(tab: BrowserTab) {
  tab.click(if tab.is_visible("Rearrange") { "Rearrange" } else { "Try again" })
}

// Plays these coins alone, cuts the loaf, and comes back to the kitchen.
pub fn try_coins(tab: BrowserTab, hours: [Int]) {
  set_coins(tab, hours)
  bake(tab)
  leave_morning(tab)
}

// Opens the book, reads each entry apart from its two buttons, and closes it.
pub fn read_book(tab: BrowserTab) -> List<Text> {
  tab.click("Scorebook")
  var entries = List<Text>()
  for row in 1..=tab.count(css(".scorebook .name")) {
    parts = tab.texts(css("tbody tr:nth-child({row}) :is(.name, .badge, .figure, b)"))
    entries.push(parts.filter(it => it != "").join(", "))
  }

  tab.click("Scorebook")
  entries
}

// Whether all of it shows between the picture and the controls, which both stay put on a phone.
pub fn is_uncovered(tab: BrowserTab, target: Str) -> Bool {
  (box, picture) = (tab.bounding_box(target), tab.bounding_box(css(".screen")))
  picture.y + picture.height <= box.y and box.y + box.height <= tab.bounding_box(css(".controls")).y
}

pub fn night_tab(day: Str) -> Text { css("[role=tab]", text: day) }
pub fn tonight(tab: BrowserTab) -> Text { tab.texts(css("[role=tab][aria-selected=true]"))[0] }

pub data Utterance { words: Text, start: Moment, end: Moment, is_whole: Bool = true }

// A voice that notes each line that it's given, and whether it was cut off.
pub data FakeVoice { per_word: Duration = 400ms, heard: List<Utterance> = [] }

pub FakeVoice is Voice {
  fn start(edit self, cue: Cue) {
    length = @per_word * cue.words.words().list().size
    @heard.push(Utterance { words: cue.words, start: Clock.now(), end: Clock.now() + length })
  }

  fn is_speaking(self) -> Bool { @heard.any(line => line.end > Clock.now()) }

  fn hush(edit self) {
    now = Clock.now()
    for edit line in @heard {
      if line.end > now { line = Utterance { ..line, end: now, is_whole: false } }
    }
  }
}

pub data Captions { at: Moment, lines: List<Text> }

// Reads the commentary box four times a second, until the target shows.
pub fn read_captions(tab: BrowserTab, target: Str) -> List<Captions> {
  var seen = List<Captions>()
  while not tab.is_visible(target) {
    seen.push(Captions { at: Clock.now(), lines: tab.texts(css(".booth p")) })
    wait(250ms)
  }

  seen
}

// Plays what's laid out, and returns all that's said from this segment until the morning.
pub fn said_from(tab: BrowserTab, segment: Str) -> List<Text> {
  tab.set_frame_rate(4)
  for step in ["Play", segment] { tab.click(step) }
  read_captions(tab, css(".scorecard")).flat_map(it => it.lines)
}

// The figures on the morning's scorecard.
pub fn scores(tab: BrowserTab) -> List<Text> { tab.texts(css(".scorecard dd")) }

// Each line that was heard was spoken whole and alone, with its caption showing throughout.
pub fn expect_clear_speech(heard: [Utterance], seen: [Captions]) {
  expect heard.filter(it => not it.is_whole) == []
  for i in 1..heard.size { expect heard[i - 1].end <= heard[i].start }
  for said in heard {
    expect seen.filter(it => said.start < it.at < said.end and not it.lines.has(said.words)) == []
  }
}
