// A figure tells two opposing rings who goes outside at each passing.

pub type Outs = Int where 1 <= it <= 4
pub type Ins = Int where 0 <= it <= 4

// The warm ring passes outside `outs` times, then inside `ins` times, and so on. In pairs, two
// neighbors of a ring count as one dancer.
pub data Figure { outs: Outs, ins: Ins, is_in_pairs: Bool = false }

pub table Classic | title: Str      | figure: Figure {
  grand_chain     | "Grand chain"   | Figure { outs: 1, ins: 1 }
  basket          | "Basket"        | Figure { outs: 1, ins: 1, is_in_pairs: true }
  hoops           | "Hoops"         | Figure { outs: 3, ins: 3 }
  barbers_pole    | "Barber's pole" | Figure { outs: 1, ins: 0 }
}

// `place` is a warm dancer's number within her ring, and `passed` is how many dancers she has gone
// by counterclockwise. That's negative if the dance began the other way.
pub fn Figure.is_warm_outside(self, place: Int, passed: Int) -> Bool {
  group = if @is_in_pairs { 2 } else { 1 }
  groups_passed = (place + passed).floor_div(group) - place.floor_div(group)
  groups_passed.floor_mod(@outs + @ins) < @outs
}

pub fn Figure.title(self) -> Text {
  if Classic.all.first_where(it => it.figure == self) is some(classic) { return classic.title }
  "Over {@outs}, under {@ins}{if @is_in_pairs { ", in pairs" } else { "" }}"
}

// All that can be set, with the classics first.
pub fn every_figure() -> List<Figure> {
  var figures = Classic.all.map(classic => classic.figure)
  for outs in 1..=4 {
    for ins in 0..=4 {
      for is_in_pairs in [false, true] {
        figure = Figure { outs, ins, is_in_pairs }
        if not figures.has(figure) { figures.push(figure) }
      }
    }
  }

  figures
}

expect every_figure().size == 40
expect Figure { outs: 3, ins: 3 }.title() == "Hoops"
expect Figure { outs: 2, ins: 1 }.title() == "Over 2, under 1"
expect Figure { outs: 2, ins: 1, is_in_pairs: true }.title() == "Over 2, under 1, in pairs"
