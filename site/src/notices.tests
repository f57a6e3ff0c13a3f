// Where the notices appear.
import test_tabs { BrowserTab, css, open_tab }
import ./helpers { add_coins, point_to }

with test_tabs

fn drop_board_on_oven(tab: BrowserTab) {
  tab.hover("Lay out a board")
  tab.pointer_down()
  point_to(tab, 100.0, 60.0)
  tab.pointer_up()
}

test "on a phone, a notice leaves the buttons uncovered" {
  tab = open_tab("/")
  tab.resize(390, 800)
  is_full = each(false, true)
  tab.set_storage_full(is_full)
  if is_full { add_coins(tab, [3]) } else { drop_board_on_oven(tab) }
  expect tab.is_visible(
    if is_full {
      "Your changes couldn't be saved on this device."
    } else {
      "There’s no room for it there."
    }
  )

  notice = tab.bounding_box(css(".toast, #notices"))
  expect 0.0 <= notice.y and notice.y + notice.height <= 800.0
  for button in ["Undo", "Clear everything", "Scorebook", "Hint", "Play"] {
    expect not notice.overlaps(tab.bounding_box(button))
  }
}

test "however many notices show, none covers the buttons or another, on any shape of screen" {
  set_time_limit(2m)
  (width, height) = each(
    (320, 568),
    (390, 800),
    (667, 375),
    (768, 1024),
    (600, 1400),
    (897, 430),
    (1024, 768),
    (1366, 768),
    (2560, 1300),
  )
  tab = open_tab("/")
  tab.store(:local, "season", "crumbs")
  for _ in 0..3 { drop_board_on_oven(tab) }
  tab.resize(width, height)
  tab.set_storage_full(true)
  tab.press_in("Add a coin at 3 o’clock", "enter")
  expect tab.count(css(".toast")) == 4
  for step in ["Scorebook", "Scorebook", "Play", "Skip to the loaf"] {
    tab.press_in(step, "enter")
    for scroll in [-5000.0, 5000.0] {
      tab.scroll_by(css(".controls"), 0.0, scroll)
      [toasts, notice, row] = [".toasts", "#notices", ".controls"].map(
        it => tab.bounding_box(css(it))
      ) else panic("there are three")
      expect not toasts.overlaps(row) and not notice.overlaps(row) and not notice.overlaps(toasts)
      for box in [toasts, notice] {
        expect box.x >= 0.0 and box.x + box.width <= F64(width)
        expect box.y >= 0.0 and box.y + box.height <= F64(height)
      }
    }
  }
}
