// One way to win each night. The page's hints come from here.
import ./arrangement { Arrangement, Plan, has_same_items }
import ./coins { Hour, max_coins }
import ./forecast { asks_for, outlook }
import ./nights { Night, Utensil }
import ./pieces { Angle, Piece }
import ./roll

fn lay(utensil: Utensil, x: Int, y: Int, angle: Angle) -> Piece { Piece { utensil, x, y, angle } }

fn plan(night: Night) -> Plan {
  match night {
    :monday => Plan { coins: [3, 3, 3], pieces: [lay(:spoon, 745, 535, 270)] }
    :tuesday => Plan {
      coins: [2, 2, 2, 2],
      pieces: [lay(:spoon, 695, 275, 60), lay(:towel, 760, 395, 350)],
    }
    :wednesday => Plan {
      coins: [4, 4, 4, 5, 5],
      pieces: [lay(:spoon, 495, 450, 345), lay(:board, 760, 445, 140)],
    }
    :thursday => Plan {
      coins: [10, 10, 10, 11, 11, 11],
      pieces: [lay(:board, 785, 245, 225), lay(:spoon, 635, 250, 115)],
    }
    :friday => Plan {
      coins: [9, 9, 9, 9, 9, 9, 9],
      pieces: [lay(:board, 225, 190, 285), lay(:spoon, 320, 190, 325)],
    }
    :saturday => Plan {
      coins: [7, 7, 7, 8, 8, 8, 8, 8, 8],
      pieces: [lay(:pin, 800, 130, 60), lay(:board, 305, 155, 165), lay(:spoon, 285, 335, 100)],
    }
    :sunday => Plan {
      coins: [8, 8, 8, 8, 8, 8, 8, 8, 8],
      pieces: [lay(:spoon, 235, 525, 255), lay(:pin, 335, 215, 75)],
    }
  }
}

pub fn solution(night: Night) -> Arrangement { Arrangement(night, plan: plan(night)) }

// Whether it's Hint's whole solution, whatever else is on the floor.
pub fn is_desmonds(arrangement: Arrangement) -> Bool {
  hint = plan(arrangement.night)
  has_same_items(arrangement.coins, hint.coins)
    and hint.pieces.all(it => arrangement.pieces.has(it))
}

fn is_won_with_a_rosette(night: Night) -> Bool {
  arrangement = solution(night)
  loaf = roll.loaf_from(arrangement, roll.run(arrangement))
  arrangement.night == night and loaf.verdict() == :peak and loaf.has_rosette()
}

// The build plays all seven nights, so a change to the physics that spoils one can't be released.
const can_win_every_night: Bool = Night.all.all(is_won_with_a_rosette)
claim can_win_every_night

// A way to win with each other number of coins that the forecast holds out hope for.
const other_ways: List<(Night, List<Hour>, List<Piece>)> = [
  (:monday, [2, 2, 2, 3], []),
  (:tuesday, [3, 3, 11], [lay(:towel, 405, 180, 355), lay(:spoon, 810, 285, 105)]),
  (:tuesday, [1, 1, 3, 4, 12], [lay(:pin, 800, 420, 0)]),
  (:wednesday, [1, 4, 4, 4, 6, 6], [lay(:pin, 435, 335, 210), lay(:spoon, 480, 445, 315)]),
  (:thursday, [7, 10, 10, 11, 11, 11, 11], [lay(:board, 785, 185, 200), lay(:pin, 610, 345, 150)]),
  (:friday, [1, 6, 7, 9, 9, 12], [lay(:spoon, 250, 190, 320)]),
  (:friday, [1, 3, 5, 8, 8, 8, 9, 11], [lay(:board, 275, 350, 60), lay(:pin, 775, 300, 295)]),
  (:saturday, [1, 4, 5, 7, 7, 8, 8, 8], [lay(:board, 400, 105, 340)]),
  (:sunday, [1, 5, 5, 6, 9, 10, 10, 11, 11, 12], [lay(:pin, 435, 165, 300)]),
]

// It wins with the kind of knock that the forecast asks for, and with no luck off the furniture.
fn bears_out_forecast(way: Arrangement) -> Bool {
  rolled = roll.run(way)
  knock = rolled.knock else return false
  asks_for(outlook(way.night.peak, way.coins.size), knock)
    and roll.loaf_from(way, rolled).verdict() == :peak
    and rolled.clatters.all(it => it.struck is :utensil(_) | :fixture(:pan))
}

fn can_follow_forecast(night: Night) -> Bool {
  var ways: List<Arrangement> = [solution(night)]
  for (its_night, coins, pieces) in other_ways {
    if its_night == night { ways.push(Arrangement(night, plan: Plan { coins, pieces })) }
  }

  for count in 0..=max_coins {
    if outlook(night.peak, count) is :too_soon | :too_late { continue }
    if not ways.any(way => way.coins.size == count and bears_out_forecast(way)) { return false }
  }

  true
}

// The build plays these too, so the forecast can't ask for a knock that nobody could give.
const can_follow_every_forecast: Bool = Night.all.all(can_follow_forecast)
claim can_follow_every_forecast
