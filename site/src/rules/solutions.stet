// One way to win each night. The page's hints come from here.
import ./arrangement { Arrangement, Plan }
import ./nights { Night, Utensil }
import ./pieces { Angle, Piece }
import ./roll

fn lay(utensil: Utensil, x: Int, y: Int, angle: Angle) -> Piece { Piece { utensil, x, y, angle } }

fn plan(night: Night) -> Plan {
  match night {
    :monday => Plan { coins: [3, 3, 3], pieces: [lay(:spoon, 745, 535, 270)] }
    :tuesday => Plan {
      coins: [2, 2, 2, 2],
      pieces: [lay(:spoon, 695, 275, 60), lay(:towel, 760, 395, 350)],
    }
    :wednesday => Plan {
      coins: [4, 4, 4, 5, 5],
      pieces: [lay(:spoon, 495, 450, 345), lay(:board, 760, 445, 140)],
    }
    :thursday => Plan {
      coins: [10, 10, 10, 11, 11, 11],
      pieces: [lay(:board, 785, 245, 225), lay(:spoon, 635, 250, 115)],
    }
    :friday => Plan {
      coins: [9, 9, 9, 9, 9, 9, 9],
      pieces: [lay(:board, 225, 190, 285), lay(:spoon, 320, 190, 325)],
    }
    :saturday => Plan {
      coins: [7, 7, 7, 8, 8, 8, 8, 8, 8],
      pieces: [lay(:pin, 800, 130, 60), lay(:board, 305, 155, 165), lay(:spoon, 285, 335, 100)],
    }
    :sunday => Plan {
      coins: [8, 8, 8, 8, 8, 8, 8, 8, 8],
      pieces: [lay(:spoon, 235, 525, 255), lay(:pin, 335, 215, 75)],
    }
  }
}

pub fn solution(night: Night) -> Arrangement { Arrangement(night, plan: plan(night)) }

fn is_won_with_a_rosette(night: Night) -> Bool {
  arrangement = solution(night)
  loaf = roll.loaf_from(arrangement, roll.run(arrangement))
  arrangement.night == night and loaf.verdict() == :peak and loaf.has_rosette()
}

// The build plays all seven nights, so a change to the physics that spoils one can't be released.
const can_win_every_night: Bool = Night.all.all(is_won_with_a_rosette)
claim can_win_every_night
