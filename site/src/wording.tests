test before_or_after_peak {
  Loaf { minutes_late: -1 } => "1 minute before the peak"
  Loaf { minutes_late: 0 }  => "on the very minute of the peak"
  Loaf { minutes_late: 12 } => "12 minutes after the peak"
}

test early_or_late {
  Loaf { minutes_late: -1 } => "1 minute early"
  Loaf { minutes_late: 0 }  => "right on the peak"
  Loaf { minutes_late: 12 } => "12 minutes late"
}

test knock_text {
  76   => "76%"
  none => "none"
}
