import test_tabs { BrowserTab, open_blank_tab }
import ./helpers { bake, leave_morning, night_tab, read_book, restack }

with test_tabs

// Two windows that only hear of each other's saves when the test says so. Each is in a browser of
// its own, and `agreed` is what both had stored when they last heard.
type Windows { first: BrowserTab, second: BrowserTab, agreed: Map<Text, Text> }

fn stored_in(tab: BrowserTab) -> Map<Text, Text> {
  Map.of(tab.stored_keys(:local), key => (key, tab.stored(:local, key) else panic("it's listed")))
}

fn Windows.new(save: Text? = none) -> Windows {
  (first, second) = (open_blank_tab(browser: "first"), open_blank_tab(browser: "second"))
  for tab in [first, second] {
    tab.store(:local, "season", save)
    tab.visit("/")
  }

  Windows { first, second, agreed: stored_in(first) }
}

// As in a browser, the later write of each key stands.
fn Windows.hear(edit self, is_first_later: Bool) {
  var merged = copy @agreed
  for tab in if is_first_later { [@second, @first] } else { [@first, @second] } {
    own = stored_in(tab)
    merged.retain((key, _) => own.has(key) or not @agreed.has(key))
    for key, text in own {
      if @agreed.get(key) != text { merged[key] = text }
    }
  }

  for tab in [@first, @second] {
    own = stored_in(tab)
    for key in Set.of(merged.keys() + own.keys()) {
      if own.get(key) != merged.get(key) { tab.store(:local, key, merged.get(key)) }
    }
  }

  @agreed = merged
}

// Checks Monday in both windows, and again after a reload.
fn Windows.check_monday(self, check: fn(BrowserTab)) {
  for is_reloaded in [false, true] {
    for tab in [@first, @second] {
      if is_reloaded { tab.reload() }
      tab.click(night_tab("Mon"))
      check(tab)
    }
  }
}

test "a win and a miss that count together are both entered, whichever is saved last" {
  set_time_limit(2m)
  var windows = Windows()
  restack(windows.first, [3, 3, 4])
  restack(windows.second, [3, 3])
  for tab in [windows.first, windows.second] {
    bake(tab)
    leave_morning(tab)
  }

  windows.hear(each(false, true))
  win = "Best, Your own best, 3, 25%, 4:10, 5 minutes late, 135 mm"
  miss = "2, none, 8:00, 235 minutes late, 40 mm, Missed by 43 cm"
  book = read_book(windows.first)
  expect book == ["Try 2, {miss}", "Try 1, {win}"] or book == ["Try 2, {win}", "Try 1, {miss}"]
  windows.check_monday(tab => {
    expect read_book(tab) == book and tab.is_enabled(night_tab("Tue"))
  })
}

test "a win outlasts a spoon that's moved in a window which hasn't heard of it" {
  set_time_limit(2m)
  var windows = Windows()
  restack(windows.first, [2, 2, 2, 3])
  windows.second.click("Lay out a spoon")
  bake(windows.first)
  leave_morning(windows.first)
  windows.second.press_in("Utensil 1, a spoon", "right")
  windows.hear(false)
  windows.check_monday(tab => {
    expect read_book(tab) == ["Try 1, Best, Your own best, 4, 76%, 4:09, 4 minutes late, 136 mm"]
    expect tab.is_enabled(night_tab("Tue"))
  })
}
