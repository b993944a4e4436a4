// A figure tells two opposing rings who goes outside at each passing.

pub type Outs = Int where 1 <= it <= 4
pub type Ins = Int where 0 <= it <= 4

// The warm ring passes outside `outs` times, then inside `ins` times, and so on. In pairs, two
// neighbors of a ring count as one dancer.
pub data Figure { outs: Outs, ins: Ins, is_in_pairs: Bool = false }

pub table Classic | title: Str      | figure: Figure {
  grand_chain     | "Grand chain"   | Figure { outs: 1, ins: 1 }
  basket          | "Basket"        | Figure { outs: 1, ins: 1, is_in_pairs: true }
  hoops           | "Hoops"         | Figure { outs: 3, ins: 3 }
  barbers_pole    | "Barber's pole" | Figure { outs: 1, ins: 0 }
}

// `place` is a warm dancer's number within her ring, and `passed` is how many dancers she has gone
// by counterclockwise. That's negative if the dance began the other way.
pub fn Figure.is_warm_outside(self, place: Int, passed: Int) -> Bool {
  group = if @is_in_pairs { 2 } else { 1 }
  groups_passed = (place + passed).floor_div(group) - place.floor_div(group)
  groups_passed.floor_mod(@outs + @ins) < @outs
}
