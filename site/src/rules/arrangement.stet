// All that the player chooses for a night: the coins on the lid, and the utensils on the floor.
import json { Json }
import ./coins { Coins, Hour, max_coins }
import ./geometry { Vector }
import ./kitchen
import ./nights { Night, Utensil }
import ./pieces { Piece }

pub type Arrangement {
  pub readonly night: Night,
  pub readonly coins: Coins = [],
  pub readonly pieces: List<Piece> = [],
}
  // Nothing that's been packed is ever on the floor.
  claim every utensil: Utensil {
    @pieces.count(piece => piece.utensil == utensil) <= @night.unpacked(utensil)
  }
  // No utensil lies on a fixture, or on another utensil.
  claim every piece in @pieces {
    every fixture in kitchen.on(@night).fixtures { not piece.overlaps(fixture.shape) }
  }
  claim every i, piece in @pieces {
    every j, other in @pieces { i == j or not piece.overlaps(other.shape()) }
  }

// An arrangement as it's written down, which may ask for more than the night allows.
pub data Plan { coins: List<Hour> = [], pieces: List<Piece> = [] }
pub Plan is Json

// The order of laying doesn't count.
pub fn Plan.is_same_as(self, other: Plan) -> Bool {
  claim result == (is_permutation(@coins, other.coins) and is_permutation(@pieces, other.pieces))

  has_same_items(@coins, other.coins) and has_same_items(@pieces, other.pieces)
}

pub fn has_same_items<T: Equal>(these: [T], those: [T]) -> Bool {
  these.all(item => these.count(it => it == item) == those.count(it => it == item))
    and those.all(item => these.has(item))
}

// Follows as much of the plan as the rules allow.
pub fn Arrangement.new(night: Night, plan: Plan = Plan {}) -> Arrangement {
  claim result.night == night

  // An arrangement's own plan is followed in full.
  claim if is_allowed(night, plan) { result.coins == plan.coins and result.pieces == plan.pieces }

  var arrangement = Arrangement { night }
  for i, hour in plan.coins {
    invariant if is_allowed(night, plan) { arrangement.coins == plan.coins[..i] }

    arrangement.add_coin(hour)
  }

  for i, piece in plan.pieces {
    invariant if is_allowed(night, plan) { arrangement.pieces == plan.pieces[..i] }

    // The pieces before this one can't have emptied the drawer of its kind.
    prove plan.pieces[..i].count(it => it.utensil == piece.utensil)
      < plan.pieces.count(it => it.utensil == piece.utensil)
    arrangement.lay(piece)
  }

  arrangement
}

spec fn is_allowed(night: Night, plan: Plan) -> Bool {
  plan.coins.size <= max_coins
    and (every utensil: Utensil {
      plan.pieces.count(piece => piece.utensil == utensil) <= night.unpacked(utensil)
    })
    and (every piece in plan.pieces {
      every fixture in kitchen.on(night).fixtures { not piece.overlaps(fixture.shape) }
    })
    and every i, piece in plan.pieces {
      every j, other in plan.pieces { i == j or not piece.overlaps(other.shape()) }
    }
}

// Writing an arrangement down and setting it up again loses nothing.
pub proof fn is_laid_again(arrangement: Arrangement) {
  claim identical(Arrangement(arrangement.night, plan: arrangement.plan()), arrangement)
}

pub fn Arrangement.plan(self) -> Plan { Plan { coins: @coins, pieces: @pieces } }

// Returns false if there are no coins left.
pub fn Arrangement.add_coin(edit self, hour: Hour) -> ignorable Bool {
  claim result == (old @coins.size < 12)
  claim @coins == if result { old @coins + [hour] } else { old @coins }

  if @coins.size == max_coins { return false }
  @coins.push(hour)
  true
}

pub fn Arrangement.remove_coin(edit self, hour: Hour) {
  if @coins.find(hour) is some(index) { _ = @coins.remove(index) }
}

pub fn Arrangement.in_drawer(self, utensil: Utensil) -> Int {
  claim result >= 0

  // Each utensil that's still unpacked is either in the drawer or on the floor.
  claim result + @pieces.count(piece => piece.utensil == utensil)
    == nights.kit(@night).count(it => it == utensil)

  @night.unpacked(utensil) - @pieces.count(piece => piece.utensil == utensil)
}

pub fn Arrangement.has_room_for(self, piece: Piece) -> Bool {
  not kitchen.on(@night).fixtures.any(fixture => piece.overlaps(fixture.shape))
    and not @pieces.any(other => piece.overlaps(other.shape()) or other.overlaps(piece.shape()))
}

// Returns false if the drawer has no such utensil, or if something is in the way.
pub fn Arrangement.lay(edit self, piece: Piece) -> ignorable Bool {
  claim result == (old @in_drawer(piece.utensil) > 0 and old @has_room_for(piece))
  claim @pieces == if result { old @pieces + [piece] } else { old @pieces }

  if @in_drawer(piece.utensil) == 0 or not @has_room_for(piece) { return false }
  @pieces.push(piece)
  true
}

pub fn Arrangement.pick_up(edit self, piece: Piece) {
  if @pieces.find(piece) is some(index) { _ = @pieces.remove(index) }
}

pub fn Arrangement.without(self, piece: Piece?) -> Arrangement {
  var rest = self
  if piece is some(lifted) { rest.pick_up(lifted) }
  rest
}

// Moves or turns a piece, which keeps its place in the list. It stays put if there's no room.
pub fn Arrangement.shift(edit self, piece: Piece, moved: Piece) {
  claim @pieces.size == old @pieces.size
  claim every i, before in old @pieces {
    @pieces[i] == before or (before == piece and @pieces[i] == moved)
  }

  index = @pieces.find(piece) else return
  if moved.utensil == piece.utensil and @without(piece).has_room_for(moved) {
    @pieces[index] = moved
  }
}

// The piece, moved by as little as it takes to find room, and no farther than `reach`.
pub fn Arrangement.nearest_fit(self, piece: Piece, reach: Int) -> Piece? {
  if @has_room_for(piece) { return piece }
  for distance in 10..=reach by 10 {
    for degrees in [0, 90, 180, 270, 45, 135, 225, 315] {
      moved = piece.moved_to(piece.center() + Vector.toward(degrees) * F64(distance))
      if @has_room_for(moved) { return moved }
    }
  }

  none
}

// The piece, moved by `step` as many times as it takes to get past whatever is in the way.
pub fn Arrangement.next_fit(self, piece: Piece, step: Vector) -> Piece? {
  var current = piece
  loop {
    moved = current.moved_to(current.center() + step)
    if moved == current { return none }
    if @has_room_for(moved) { return moved }
    current = moved
  }
}
