// How a try's result is put into words, wherever more than one part of the page gives it.
import ./rules/dough { Knock, Loaf }

// For a sentence about her waking.
pub fn before_or_after_peak(loaf: Loaf) -> Text {
  if loaf.minutes_late == 0 { return "on the very minute of the peak" }
  "{minutes_off(loaf)} {if loaf.minutes_late < 0 { "before" } else { "after" }} the peak"
}

// For an entry in the book, which has less room.
pub fn early_or_late(loaf: Loaf) -> Text {
  if loaf.minutes_late == 0 { return "right on the peak" }
  "{minutes_off(loaf)} {if loaf.minutes_late < 0 { "early" } else { "late" }}"
}

fn minutes_off(loaf: Loaf) -> Text { loaf.minutes_off().with_noun("minute", "minutes") }

pub fn knock_text(knock: Knock?) -> Text {
  if knock is some(percent) { "{percent}%" } else { "none" }
}
