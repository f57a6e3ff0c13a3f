// Tonight's tries.
import fields
import extra/data_table { column }
import widgets/dialog
import ../rules/arrangement { Arrangement }
import ../rules/book { Book }
import ../rules/dough { Peak, clock_text }
import ../rules/entry { Attempt, Entry }
import ../saved
import ../wording { early_or_late, knock_text }
import ./setup

data Line {
  entry: Entry,
  coins: Text,
  knock: Text,
  woke: Text,
  timing: Text,
  loaf: Text,
  miss: Text,
}

Line is fields.Fields

fn Line.new(entry: Entry, peak: Peak) -> Line {
  (knock, miss): (Text, Text) = match entry.attempt?.ending {
    some(:knock(percent)) => (knock_text(percent), "")
    some(:miss(centimeters)) => (knock_text(none), "Missed by {centimeters} cm")
    some(:on_bowl) => (knock_text(none), "Never left the bowl")
    none => ("–", "")
  }

  Line {
    entry,
    coins: entry.attempt.map(it => "{it.plan.coins.size}") else "–",
    knock,
    woke: clock_text(peak + entry.loaf.minutes_late),
    timing: early_or_late(entry.loaf),
    loaf: "{entry.loaf.height()} mm",
    miss,
  }
}

pub view Scorebook(on.set_up: Arrangement, on.watch: Arrangement) {
  live night = setup.current.night
  live lines = setup.book.entries.map(entry => Line(entry, @night.peak))
  live columns = [
    column("title", "Try", cell_class: "title", has_data: false),
    column("coins", "Coins", sortable: false, cell_class: "figure"),
    column("knock", "Knock", sortable: false, cell_class: "figure"),
    column("woke", "Woke", sortable: false, cell_class: "figure"),
    column("timing", "Timing", sortable: false, cell_class: "figure"),
    column("loaf", "Loaf", sortable: false, cell_class: "figure"),
    column("again", "Again", cell_class: "again", has_data: false),
  ]
  live table = data_table.table(@lines, line => "{line.entry.number() else 0}", @columns)

  <section class="scorebook">
    <h2 id="scorebook" tabindex="-1" autofocus>
      "{@night.day}’s scorebook" <small>"{setup.book.tries.with_noun("try", "tries")}"</small>
    </h2>
    <RubOut/>
    <data_table.Table
      table={@table}
      label="Tries"
      empty="No tries yet. Press Play to enter one."
      class="entries in-pane"
    >
      view cell(line, field) {
        match field {
          "title" => <Title entry={line.entry}/>
          "again" => if line.entry.attempt is some(attempt) {
            <b>{line.miss}</b>
            <Again attempt={attempt} on.set_up={on.set_up(value)} on.watch={on.watch(value)}/>
          }
          else => "{@table.cell_text(line, field)}"
        }
      }
    </data_table.Table>
  </section>
}

view RubOut() {
  action ask() {
    skip if running

    night = setup.current.night
    misses = setup.book.spare_misses()
    is_agreed = await dialog.confirm(
      "Rub out {misses.size.with_noun("miss", "misses")}?",
      detail: small_print(setup.book),
      accept: "Rub out",
      is_destructive: true,
    )

    if not is_agreed { return }
    saved.rub_out(night, misses)

    // The button is disabled now, so it can't have the focus back.
    Window.focus("scorebook")
  }

  <button class="small rub-out" disabled={setup.book.spare_misses().is_empty()} on.click={ask()}>
    "Rub out misses"
  </button>
}

fn small_print(book: Book) -> Text {
  var words = "This can’t be undone."
  for entry in book.kept_misses() {
    number = entry.number() else panic("a miss is a try")
    honor = if entry == book.best { "the night’s best" } else { "your own best" }
    words.add(" Try {number} missed too, but it stays as {honor}.")
  }

  words
}

view Title(entry: Entry) {
  if entry.number() is some(number) {
    <button
      class="plain name"
      aria-pressed={setup.book.chosen == number}
      on.click={saved.choose_try(setup.current.night, number)}
    >
      "Try {number}"
    </button>
  } else {
    <span class="name">"Before the book"</span>
  }
  if entry == setup.book.best { <span class="badge primary">"Best"</span> }
  if entry == setup.book.own_best { <span class="badge success">"Your own best"</span> }
  if not entry.is_own() { <span class="badge">"Desmond’s"</span> }
}

view Again(attempt: Attempt, on.set_up: Arrangement, on.watch: Arrangement) {
  live arrangement = Arrangement(setup.current.night, plan: attempt.plan)

  <button class="small" on.click={on.set_up(@arrangement)}>"Set it up again"</button>
  <button class="small" on.click={on.watch(@arrangement)}>"Watch"</button>
}
