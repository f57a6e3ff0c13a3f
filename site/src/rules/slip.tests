import ./coins { Hour }
import ./pieces { Piece }

// What a browser stores, and one write to it.
data Store { season: Season = Season {}, slips: Map<Text, Slip> = Map() }
type Write = season(Season) | slip(Slip) | discard(Slip)

fn Store.apply(edit self, write: Write) {
  match write {
    :season(season) => @season = season
    :slip(slip) => @slips[slip.name()] = slip
    :discard(slip) => { _ = @slips.swap_remove(slip.name()) }
  }
}

fn Store.week(self) -> Season {
  var season = copy @season
  catch_up(edit season, @slips.values())
  season
}

// A window sees its own writes at once, and the others only see them once they've been sent.
data Window { seen: Store = Store {}, unsent: List<Write> = [] }

fn Window.write(edit self, write: Write) {
  @seen.apply(write)
  @unsent.push(write)
}

fn Window.keep(edit self, id: Int, deed: Deed) {
  tries = @seen.week().book(:monday).tries
  slip = Slip { id: "{id * 37 % 101}", night: :monday, tries, deed }
  var season = copy @seen.season
  copy_in_new(edit season, slip, @seen.slips.values())
  @write(:slip(slip))
  @write(:season(season))
  for spent in spent_slips(season, @seen.slips.values()) { @write(:discard(spent)) }
}

fn Window.send(edit self, edit shared: Store, count: Size) {
  for write in @unsent[..count] { shared.apply(write) }
  @unsent.remove_range(0, count)
}

fn Window.hear(edit self, shared: Store) {
  @seen = shared
  for write in @unsent { @seen.apply(write) }
}

// The towel is out of the lid's way, and makes each try a new one.
fn plan(coins: List<Hour>, id: Int) -> Plan {
  Plan { coins, pieces: [Piece { utensil: :towel, x: 350 + id, y: 100 }] }
}

fn plans_in(season: Season) -> List<Plan> {
  season.book(:monday).entries.filter_map(entry => entry.attempt?.plan)
}

table Step | coins: List<Hour> {
  win      | [3, 3, 4]
  early    | [2, 2, 3]
  near     | [3, 3]
  far      | [3, 3, 3]
  rub_out  | []
  arrange  | []
  send_one | []
  hear     | []
}

test "however three windows' saves cross, no try is lost or repeated, and none comes back" (
  steps: [(u8, Step); 72],
) {
  var shared = Store {}, windows = [Window {}, Window {}, Window {}]
  var played = List<Plan>(), rubbed_out = List<Plan>(), tied = List<Plan>()
  var arranged = List<Plan>()
  for id, turn in steps {
    (who, step) = turn
    edit window = windows[who % 3]
    match step {
      :send_one => window.send(edit shared, min(1, window.unsent.size))
      :hear => window.hear(shared)
      :arrange => {
        arranged.push(plan([], id))
        window.keep(id, :arrange(plan([], id)))
      }
      :rub_out => {
        book = window.seen.week().book(:monday)
        spare = book.spare_misses()
        going = spare.filter_map(it => it.attempt?.plan)

        // One that ties with the best may be another window's best, which never leaves the book.
        ties = spare.filter(it => book.best?.beats(it) == false)
        tied.extend(ties.filter_map(it => it.attempt?.plan))
        rubbed_out.extend(going)
        window.keep(id, :rub_out(going))
      }
      else => {
        played.push(plan(step.coins, id))
        window.keep(id, :enter(plan(step.coins, id)))
      }
    }

    if id % 24 != 23 { continue }
    for edit sender in windows { sender.send(edit shared, sender.unsent.size) }
    for edit hearer in windows { hearer.hear(shared) }

    week = shared.week()
    kept = plans_in(week)
    expect week.book(:monday).tries == played.size
    expect week.is_won(:monday) == played.any(it => it.coins == Step.win.coins)
    expect kept.all(it => played.has(it) and (tied.has(it) or not rubbed_out.has(it)))
    if played.size <= 12 { expect played.all(it => kept.has(it) or rubbed_out.has(it)) }
    expect week.plans.get(:monday).map(it => arranged.has(it)) else arranged.is_empty()
  }
}

test "a window that's any number of tries behind can't lose one that's in the book" {
  var window = Window {}
  window.keep(0, :enter(plan(Step.win.coins, 0)))
  for id in 1..100 { window.keep(id, :enter(plan(Step.far.coins, id))) }
  expect window.seen.slips.size == 25
  expect plans_in(Store { slips: window.seen.slips }.week()) == plans_in(window.seen.season)
}

// As the page from before there were slips would save it.
fn without_ids(season: Season) -> Season { Season { ..season, copied: none } }

test "what an older page has since rubbed out or rearranged isn't brought back" {
  var window = Window {}
  window.keep(0, :arrange(plan([], 0)))
  for id in 1..=14 { window.keep(id, :enter(plan(Step.far.coins, id))) }
  var older = without_ids(window.seen.season)
  older.rub_out(:monday, older.book(:monday).spare_misses())
  older.plans[:monday] = Plan {}
  expect without_ids(Store { ..window.seen, season: older }.week()) == older
}

test "a win outlasts a try that an older page saves at that moment" {
  var window = Window {}, older = Season {}
  window.keep(0, :enter(plan(Step.win.coins, 0)))
  older.record(Arrangement(:monday, plan: Plan { coins: [3, 3] }))
  week = Store { ..window.seen, season: older }.week()
  expect week.is_won(:monday) and week.book(:monday).tries == 2
}

test "a tied miss that another window saves as the best stays, though it was rubbed out" {
  var first = Window {}, second = Window {}, shared = Store {}
  second.keep(1, :enter(plan(Step.far.coins, 1)))
  second.send(edit shared, 2)
  first.keep(0, :enter(plan(Step.far.coins, 0)))
  first.hear(shared)
  first.keep(2, :rub_out([plan(Step.far.coins, 1)]))
  expect plans_in(first.seen.week()) == [plan(Step.far.coins, 0)]
  second.keep(3, :arrange(Plan {}))
  for window in [first, second] {
    for write in window.unsent { shared.apply(write) }
  }

  expect shared.week().book(:monday).best?.attempt?.plan == plan(Step.far.coins, 1)
}
