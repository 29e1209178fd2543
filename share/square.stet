// The Latin square that a study's orders come from. Its rows are the orders, its columns are the
// positions, and each cell is a prototype. All three are counted from 0.

pub const max_prototypes = 8

// A study has as many orders, and as many positions, as it has prototypes.
pub type Side = Int where 2 <= it <= max_prototypes

// An order, a position or a prototype.
pub type Index = Int where 0 <= it < max_prototypes

// This is Williams's square. Its first order is 0, 1, n-1, 2, n-2 and so on, and each later order
// adds 1 to every cell. If the side is even, each prototype also comes straight after each other
// one just once, so a headset that strains the eyes doesn't always spoil the same neighbor.
pub fn prototype_at(side: Side, order: Index, position: Index) -> Index {
  claim result < side

  step = if position % 2 == 1 { (position + 1) / 2 } else { side - position / 2 }
  (order + step).floor_mod(side)
}

// The prototypes of one order, first to last.
pub fn sequence(side: Side, order: Index) -> List<Index> {
  claim result.size == side
  claim every position in 0..side { result[position] == prototype_at(side, order, position) }

  List.filled_by(side, position => prototype_at(side, order, position))
}

// Where an order has a prototype.
pub fn position_of(side: Side, order: Index, prototype: Index) -> Index {
  claim result < side
  claim if prototype < side { prototype_at(side, order, result) == prototype }

  step = (prototype - order).floor_mod(side)
  if step == 0 { 0 } else if 2 * step <= side { 2 * step - 1 } else { 2 * (side - step) }
}

pub fn all(side: Side) -> List<Index> { List.filled_by(side, index => index) }

// The letter that's put on a prototype's headset.
pub fn letter(prototype: Index) -> Text { "ABCDEFGH"[prototype..prototype + 1] }

pub proof fn every_prototype_takes_every_position_once(side: Side) {
  claim every position in 0..side {
    every prototype in 0..side {
      any order in 0..side { prototype_at(side, order, position) == prototype }
    }
  }

  claim every position in 0..side {
    every a in 0..side {
      every b in 0..a {
        prototype_at(side, a, position) != prototype_at(side, b, position)
      }
    }
  }
}

pub proof fn nobody_repeats_or_misses_a_prototype(side: Side) {
  claim every order in 0..side {
    every prototype in 0..side {
      any position in 0..side { prototype_at(side, order, position) == prototype }
    }
  }

  claim every order in 0..side {
    every a in 0..side {
      every b in 0..a { prototype_at(side, order, a) != prototype_at(side, order, b) }
    }
  }
}
