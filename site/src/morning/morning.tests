import test_tabs { BrowserTab, css, open_tab, wait }
import ../helpers { bake, line, stack }

with test_tabs

fn scores(tab: BrowserTab) -> List<Text> { tab.texts(css(".scorecard dd")) }

fn is_drawn_at(tab: BrowserTab, height: Int) -> Bool {
  tab.attribute(css(".loaf .crust"), "d")?.starts_with("M0 -{height}C") == true
    and tab.attribute(css(".pointer"), "d")?.starts_with("M0 -{height}l") == true
}

test "a waking at the peak makes a tall loaf, and leads on to the next night" {
  tab = open_tab("/")
  stack(tab, [2, 2, 2])
  bake(tab)
  expect tab.is_visible("She woke at the peak")
    and tab.is_visible("She was up 4 minutes after the peak.")
  expect scores(tab) == ["4:00", "76%", "4:09", "4:05", "136 mm"] and is_drawn_at(tab, 136)
  expect tab.attribute(css(".span"), "d") == "M249 46H249" and tab.count(css(".rosette")) == 0
  tab.click("On to Tuesday")
  expect tab.texts(css(".figures .peak")) == ["4:20"] and line(tab, ".track").is_empty()
}

test "a coin too few wakes her early" {
  tab = open_tab("/")
  stack(tab, [2, 2])
  bake(tab)
  expect tab.is_visible("She woke early") and not tab.is_visible("On to Tuesday")

  // An arc of 613 units leaves the lid with 75% of its speed.
  expect scores(tab) == ["3:40", "75%", "3:50", "4:05", "97 mm"] and is_drawn_at(tab, 97)
}

test "a miss leaves her to the van, and leaves a track to steer by" {
  tab = open_tab("/")
  stack(tab, [12, 12, 12])
  bake(tab)
  expect tab.is_visible("She woke late")
  expect scores(tab) == ["4:00", "none", "8:00", "4:05", "40 mm"] and is_drawn_at(tab, 40)
  tab.click("Try again")
  expect line(tab, ".track")[..30] == line(tab, ".chalk")[..30]
}

test "watching it all, at any frame rate, ends just as skipping does" {
  set_time_limit(3m)
  tab = open_tab("/")
  stack(tab, [2, 2, 2])
  bake(tab)
  skipped = scores(tab)
  tab.set_frame_rate(each(4, 13))
  tab.click("Watch it again")
  wait(35s)
  expect scores(tab) == skipped
}
