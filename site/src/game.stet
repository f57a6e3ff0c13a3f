// Which stage of which night the page is showing.
import ./coverage/programme { Programme }
import ./coverage/sound
import ./planning/hand
import ./planning/setup
import ./rules/arrangement { Arrangement }
import ./rules/book { Book }
import ./rules/nights { Night }
import ./saved

pub type Stage = planning | on_air(Programme) | morning(Programme) | signing_off

pub var stage = Stage.planning

// The book that the try on air was entered in. Until it counts, another tab may still add to that.
var counted_against: Book? = none
pub live book_before_try: Book = @counted_against else setup.book

fn cut_to(next: Stage) {
  hand.cancel()
  @stage = next
  if @stage is :planning { Window.focus("play") }

  // On a phone the player may have scrolled down to the drawer, or down the book.
  Window.scroll_to("top")
}

pub fn open(night: Night) {
  cut_to(:planning)
  setup.open(night)
}

pub fn play(arrangement: Arrangement) {
  @counted_against = none
  watch(Programme(arrangement))
}

// The morning's try has counted, so it isn't entered again if another tab has since rubbed it out.
pub fn watch(programme: Programme) {
  sound.warm_up()
  cut_to(:on_air(programme))

  // One that's in the book has no result to give away, so it counts at once.
  if setup.book.find(programme.arrangement) is not none { count(programme.arrangement) }
}

pub fn rearrange() { cut_to(:planning) }

// A try counts once she's awake, or else when its loaf is cut. Counting it again changes nothing.
pub fn count_try(programme: Programme) {
  if @counted_against is none { count(programme.arrangement) }
}

// Another look at an old try only chooses its track, and any other is entered.
fn count(arrangement: Arrangement) {
  book = saved.latest_book(arrangement.night)
  match book.find(arrangement) {
    some(number) => saved.choose_try(arrangement.night, number)
    none => saved.enter_try(arrangement)
  }

  saved.throw_away_spent_slips()
  @counted_against = book
}

pub fn cut_loaf(programme: Programme) {
  count_try(programme)
  cut_to(:morning(programme))
}

pub fn advance() {
  if setup.current.night.next() is some(next) { open(next) } else { cut_to(:signing_off) }
}
