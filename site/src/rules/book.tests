import ../helpers { bare }
import ./coins { hours }
import ./ending { Ending }
import ./entry { Attempt }
import ./nights { Night }
import ./solutions { solution }

fn after(arrangements: [Arrangement], saved: Int? = none) -> Book {
  var book = Book(saved: saved.map(minutes_late => Loaf { minutes_late }))
  for arrangement in arrangements { book.enter(arrangement) }
  book
}

// A loaf from before the book is listed as 0.
fn numbers(book: Book) -> List<Int> { book.entries.map(it => it.number() else 0) }

fn bests(book: Book) -> (Int?, Int?) {
  (book.best.map(it => it.number() else 0), book.own_best.map(it => it.number() else 0))
}

test "the nearest miss is the best, and no distance counts as farthest" {
  expect bests(after([bare([3, 3, 3]), bare([3, 3]), bare([2, 2, 2]), bare([])])).0 == 2
  expect bests(after([bare([]), bare([3, 9])])).0 == 1
  expect bests(after([bare([]), bare([1])])).0 == 2
}

test "a miss that was saved before the book is beaten by any distance, and a knock by none" {
  expect bests(after([bare([])], saved: 235)).0 == 0
  expect bests(after([bare([1])], saved: 235)).0 == 1
  expect bests(after([bare([3, 3])], saved: -57)).0 == 0
}

test "an arrangement adds nothing in another order" (night: Night, plan: Plan) {
  first = Arrangement(night, plan: plan)
  backward = Plan { coins: first.coins.reversed(), pieces: first.pieces.reversed() }
  expect after([first, Arrangement(night, plan: backward)]) == after([first])
}

test "the same marks with other stacks are another arrangement" {
  expect numbers(after([bare([3, 3, 4]), bare([3, 4, 4]), bare([3, 4])])) == [3, 2, 1]
}

test "a full book keeps both bests, and a try that was pushed out gets a new number" {
  var book = after([bare([3, 3, 4]), solution(:monday)])
  for hour in hours { book.enter(bare([hour])) }
  expect numbers(book) == [14, 13, 12, 11, 10, 9, 8, 7, 6, 5, 2, 1]
  expect bests(book) == (2, 1)
  book.enter(bare([1]))
  expect numbers(book) == [15, 14, 13, 12, 11, 10, 9, 8, 7, 6, 2, 1]
  expect json.try_decode<Book>(json.encode(book)) == book
}

// On Sunday the van is 115 minutes late, so a knock that's 115 early ties with every miss.
table Outcome | minutes_late: Int | ending: Ending {
  rosette     | 1                 | :knock(50)
  just_early  | -1                | :knock(55)
  tie         | -115              | :knock(75)
  hopeless    | -175              | :knock(75)
  near        | 115               | :miss(5)
  far         | 115               | :miss(90)
  balanced    | 115               | :on_bowl
}

fn Book.play(edit self, outcome: Outcome, is_desmonds: Bool) {
  attempt = Attempt { number: @tries + 1, plan: Plan {}, ending: outcome.ending, is_desmonds }
  @add(Entry { loaf: Loaf { minutes_late: outcome.minutes_late }, attempt })
}

test "the best stays put when the miss that it beat is pushed out" {
  var book = Book()
  for outcome in [Outcome.far, :tie, :near] { book.play(outcome, false) }
  for _ in 0..10 { book.play(:hopeless, false) }
  expect numbers(book).last() == 2 and bests(book) == (3, 3)
}

fn Book.rub_out_all(edit self) { @rub_out(@spare_misses()) }

test "rubbing out spares a miss that's the best, or the player's own best" {
  var misses = after([bare([3, 3, 3]), bare([3, 3]), bare([])])
  expect misses.kept_misses().map(it => it.number()) == [2]
  misses.rub_out_all()
  expect numbers(misses) == [2] and misses.chosen == 2 and misses.spare_misses() == []

  var helped = after([bare([3, 3]), solution(:monday), bare([3, 3, 3])])
  helped.rub_out_all()
  expect numbers(helped) == [2, 1] and bests(helped) == (2, 1)

  // Late in the week, a miss can beat a knock.
  var sunday = Book()
  for outcome in [Outcome.near, :hopeless, :far] { sunday.play(outcome, false) }
  sunday.rub_out_all()
  expect numbers(sunday) == [2, 1] and bests(sunday) == (1, 1)
}

test "a loaf from before the book isn't rubbed out, even if the van woke her and it's been beaten" {
  var book = after([bare([3, 3, 4]), bare([3, 3])], saved: 235)
  everything = copy book.entries
  book.rub_out(everything)
  expect numbers(book) == [1, 0] and book.chosen == 1
}

// Which try is best, for the model.
fn replaces(outcome: Outcome, best: (Int, Outcome)?) -> Bool {
  (_, held) = best else return true
  misses = [Outcome.near, :far, :balanced]
  if (misses.find(outcome), misses.find(held)) is (some(ours), some(theirs)) {
    return ours < theirs
  }

  outcome.minutes_late.abs() < held.minutes_late.abs()
}

// After some of the tries, the player chooses an entry and then rubs out the misses.
test "the book agrees with a plain model" (
  has_old_miss: Bool,
  tries: [(Outcome, Bool); 30],
  rubbings: List<(u8, u8)>,
) {
  var book = Book(), listed = List<Int>()
  var best: (Int, Outcome)? = none, own: (Int, Outcome)? = none
  if has_old_miss {
    book = Book(saved: Loaf { minutes_late: 115 })
    listed = [0]
    best = (0, :balanced)
    own = best
  }

  for i, played in tries {
    (outcome, is_desmonds) = played
    book.play(outcome, is_desmonds)

    listed.push(i + 1)
    if replaces(outcome, best) { best = (i + 1, outcome) }
    if not is_desmonds and replaces(outcome, own) { own = (i + 1, outcome) }
    kept = (best.map(it => it.0), own.map(it => it.0))
    if listed.size == 13 {
      oldest = listed.filter(it => it != kept.0 and it != kept.1).min()
      listed.retain(it => it != oldest)
    }

    expect numbers(book) == listed.reversed() and bests(book) == kept
    expect book.tries == i + 1 and book.chosen == i + 1

    (_, pick) = rubbings.first_where(it => it.0 % 64 == i) else continue
    played_numbers = listed.filter(it => it != 0)
    chosen = played_numbers[pick % played_numbers.size]
    book.choose(chosen)
    going = played_numbers.filter(it => {
      tries[it - 1].0 is :near | :far | :balanced and it != kept.0 and it != kept.1
    })

    expect book.spare_misses().map(it => it.number() else 0) == going.reversed()
    book.rub_out_all()
    listed.retain(it => not going.has(it))
    expect numbers(book) == listed.reversed() and bests(book) == kept and book.tries == i + 1
    expect book.chosen
      == if going.has(chosen) { listed.filter(it => it != 0).max() } else { chosen }
  }
}
