// Where everything stands on each night.
import ./geometry { Shape, Vector, block, disc }
import ./nights { Night, Utensil }

pub const width = 1000
pub const height = 620
pub const wall = 24
pub const bowl_radius = 40.0
pub const pan_radius = 32.0

pub table Thing | label: Str {
  wall          | "wall"
  oven          | "oven"
  worktable     | "table"
  sack          | "flour sack"
  mixer         | "mixer"
  dresser       | "dresser"
  rack          | "bread rack"
  box           | "boxes"
  cat           | "cat"
  chair         | "armchair"
  bowl          | "bowl"
  pan           | "pan"
}

// Something solid that the player can't move.
pub data Fixture { thing: Thing, shape: Shape }

pub data Kitchen { bowl: Vector, pan: Vector, chair: Vector, fixtures: List<Fixture> }

const built_in = [
  Fixture { thing: :wall, shape: block(0, 0, width, wall) },
  Fixture { thing: :wall, shape: block(0, height - wall, width, wall) },
  Fixture { thing: :wall, shape: block(0, 0, wall, height) },
  Fixture { thing: :wall, shape: block(width - wall, 0, wall, height) },
  Fixture { thing: :oven, shape: block(24, 24, 190, 110) },
]

// Each piece of furniture comes with the last night that it's there.
const furniture: List<(Night, Fixture)> = [
  (:tuesday, Fixture { thing: :worktable, shape: block(360, 420, 220, 100) }),
  (:wednesday, Fixture { thing: :sack, shape: disc(Vector(66, 552), 38.0) }),
  (:wednesday, Fixture { thing: :sack, shape: disc(Vector(136, 562), 31.0) }),
  (:thursday, Fixture { thing: :mixer, shape: disc(Vector(928, 72), 42.0) }),
  (:friday, Fixture { thing: :dresser, shape: block(620, 24, 230, 56) }),
  (:saturday, Fixture { thing: :rack, shape: block(380, 546, 180, 50) }),
]

// The removal men restack the boxes every day, and the baker sits wherever there's room.
data FloorPlan { bowl: Vector, pan: Vector, chair: Vector, cat: Vector, boxes: List<Shape> }

fn floor_plan(night: Night) -> FloorPlan {
  match night {
    :monday => FloorPlan {
      bowl: Vector(130, 250),
      pan: Vector(780, 340),
      chair: Vector(880, 340),
      cat: Vector(800, 480),
      boxes: [block(220, 500, 90, 80)],
    }
    :tuesday => FloorPlan {
      bowl: Vector(130, 280),
      pan: Vector(780, 490),
      chair: Vector(880, 490),
      cat: Vector(660, 400),
      boxes: [block(470, 245, 90, 80), block(460, 330, 110, 85), block(565, 255, 80, 70)],
    }
    :wednesday => FloorPlan {
      bowl: Vector(290, 110),
      pan: Vector(780, 250),
      chair: Vector(880, 250),
      cat: Vector(630, 150),
      boxes: [
        block(470, 28, 100, 90), block(480, 122, 85, 100), block(465, 226, 110, 80),
        block(780, 520, 86, 72), block(870, 500, 100, 90),
      ],
    }
    :thursday => FloorPlan {
      bowl: Vector(880, 500),
      pan: Vector(200, 450),
      chair: Vector(100, 450),
      cat: Vector(110, 190),
      boxes: [
        block(640, 500, 100, 92), block(650, 416, 85, 80), block(645, 342, 90, 70),
        block(320, 28, 100, 80), block(330, 112, 80, 80), block(320, 196, 95, 74),
        block(226, 28, 88, 70),
      ],
    }
    :friday => FloorPlan {
      bowl: Vector(500, 330),
      pan: Vector(800, 400),
      chair: Vector(900, 400),
      cat: Vector(240, 520),
      boxes: [
        block(400, 200, 90, 70), block(494, 195, 80, 75), block(578, 205, 85, 85),
        block(575, 294, 95, 90), block(578, 388, 85, 80), block(490, 392, 84, 74),
        block(396, 390, 90, 72), block(450, 470, 100, 72), block(880, 28, 90, 80),
      ],
    }
    :saturday => FloorPlan {
      bowl: Vector(890, 110),
      pan: Vector(200, 500),
      chair: Vector(100, 500),
      cat: Vector(120, 330),
      boxes: [
        block(660, 28, 90, 80), block(665, 112, 80, 76), block(566, 28, 90, 70),
        block(575, 102, 86, 70), block(470, 380, 90, 80), block(460, 464, 105, 78),
        block(570, 500, 90, 92), block(570, 420, 76, 76), block(876, 502, 96, 90),
        block(786, 520, 86, 72), block(300, 455, 76, 84),
      ],
    }
    :sunday => FloorPlan {
      bowl: Vector(370, 510),
      pan: Vector(600, 520),
      chair: Vector(495, 520),
      cat: Vector(120, 185),
      boxes: [
        block(400, 375, 95, 80), block(499, 380, 90, 75), block(395, 295, 85, 76),
        block(484, 290, 100, 86), block(876, 28, 96, 90), block(782, 28, 90, 72),
        block(890, 122, 82, 80), block(880, 502, 92, 90), block(790, 520, 86, 72),
        block(896, 420, 76, 78), block(28, 502, 96, 90), block(28, 424, 76, 74),
        block(226, 28, 88, 70), block(588, 300, 90, 76), block(682, 305, 96, 70),
      ],
    }
  }
}

fn furnish(night: Night) -> Kitchen {
  FloorPlan { bowl, pan, chair, cat, boxes } = floor_plan(night)
  var fixtures = List<Fixture>()
  fixtures.extend(built_in)
  for (last_night, fixture) in furniture {
    if Int(night) <= Int(last_night) { fixtures.push(fixture) }
  }

  for shape in boxes { fixtures.push(Fixture { thing: :box, shape }) }
  fixtures.push(Fixture { thing: :cat, shape: disc(cat, 28.0) })
  fixtures.push(Fixture { thing: :chair, shape: disc(chair, 62.0) })
  fixtures.push(Fixture { thing: :bowl, shape: disc(bowl, bowl_radius) })
  fixtures.push(Fixture { thing: :pan, shape: disc(pan, pan_radius) })
  Kitchen { bowl, pan, chair, fixtures }
}

const kitchens = Night.all.map(furnish)

pub fn on(night: Night) -> Kitchen { kitchens[Int(night)] }

// The places where furniture used to stand.
pub fn bare_patches(night: Night) -> List<Shape> {
  furniture.filter(it => Int(it.0) < Int(night)).map(it => it.1.shape)
}

pub fn box_count(night: Night) -> Int { on(night).fixtures.count(it => it.thing == :box) }

// Each night has more boxes and fewer utensils than the last, and nothing is ever unpacked again.
fn is_emptier(night: Night) -> Bool {
  last_night = night.previous() else return true
  box_count(night) > box_count(last_night)
    and Utensil.all.any(it => night.unpacked(it) < last_night.unpacked(it))
    and Utensil.all.all(it => night.unpacked(it) <= last_night.unpacked(it))
}

const empties_every_night: Bool = Night.all.all(is_emptier)
claim empties_every_night
