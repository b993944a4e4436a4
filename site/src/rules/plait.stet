// The plait is the list of crossings on the pole, in order from the top down.

// A ribbon has the same number as the dancer who holds it.
pub type Ribbon = Size

// A way round the pole, as seen from above.
pub type Way = clockwise | counterclockwise

pub fn Way.opposite(self) -> Way {
  if self == :clockwise { :counterclockwise } else { :clockwise }
}

pub fn Way.sign(self) -> Int {
  if self == :clockwise { -1 } else { 1 }
}

// Two dancers go by each other. `way` is where the outer one went, relative to the inner one.
pub data Passing { outer: Ribbon, inner: Ribbon, way: Way }

pub fn Passing.reversed(self) -> Passing { Passing { ..self, way: @way.opposite() } }

// The crossing that a passing makes, if it lands in this row.
pub fn Passing.laid_in(self, row: Int) -> Crossing {
  Crossing { row, over: @outer, under: @inner, way: @way }
}

// One ribbon lies over another, and slants down the pole in `way`. The top row is 1.
pub data Crossing { row: Int, over: Ribbon, under: Ribbon, way: Way }

pub fn Crossing.holds(self, ribbon: Ribbon) -> Bool { @over == ribbon or @under == ribbon }

// A crossing carries each of its ribbons one place round the pole. Counterclockwise is positive.
pub fn Crossing.shift(self, ribbon: Ribbon) -> Int {
  if ribbon == @over { @way.sign() } else if ribbon == @under { -@way.sign() } else { 0 }
}

fn Crossing.shares_a_ribbon(self, other: Crossing) -> Bool {
  @holds(other.over) or @holds(other.under)
}

// Crossings in one row lie side by side, so they go by their upper ribbons. If they went by time,
// taking one out and dancing it in again would leave a different list.
fn Crossing.comes_before(self, other: Crossing) -> Bool {
  @row < other.row or (@row == other.row and @over < other.over)
}

spec fn undoes(lower: Crossing, upper: Crossing) -> Bool {
  lower.row == upper.row + 1
    and lower.way != upper.way
    and lower.over == upper.over
    and lower.under == upper.under
}

spec fn rests_on(lower: Crossing, upper: Crossing) -> Bool {
  lower.row == upper.row + 1 and lower.shares_a_ribbon(upper)
}

pub type Plait { pub readonly crossings: List<Crossing> }
  claim every crossing in @crossings { crossing.row >= 1 }
  // The list is in order, a ribbon crosses at most once in a row, and nothing that would fall
  // apart is kept.
  claim every j in 0..@crossings.size {
    every i in 0..j {
      @crossings[i].comes_before(@crossings[j])
        and (@crossings[i].row < @crossings[j].row
          or not @crossings[i].shares_a_ribbon(@crossings[j]))
        and not undoes(@crossings[j], @crossings[i])
    }
  }
  // The weave is snug: each crossing lies as high as its ribbons let it.
  claim every lower in @crossings {
    lower.row == 1 or any upper in @crossings { rests_on(lower, upper) }
  }

pub fn Plait.new() -> Plait { Plait { crossings: [] } }

// How many rows the sleeve has.
pub fn Plait.rows(self) -> Int { @crossings.last()?.row else 0 }

// The row of a ribbon's lowest crossing, or 0 if it hangs free from the top.
pub fn Plait.depth(self, ribbon: Ribbon) -> Int {
  claim result >= 0
  claim every crossing in @crossings {
    if crossing.holds(ribbon) { crossing.row <= result }
  }

  claim result == 0
    or any crossing in @crossings { crossing.holds(ribbon) and crossing.row == result }

  @crossings.last_where(crossing => crossing.holds(ribbon))?.row else 0
}

// How many places counterclockwise a ribbon has been carried from where it began.
pub fn Plait.shift(self, ribbon: Ribbon) -> Int {
  @crossings.sum(crossing => crossing.shift(ribbon))
}

pub fn Plait.is_undone_by(self, passing: Passing) -> Bool {
  row = max(@depth(passing.outer), @depth(passing.inner))
  @crossings.has(passing.reversed().laid_in(row))
}

// A passing lays a new crossing, unless it's the exact reverse of the lowest crossing of both its
// ribbons. Then it takes that one out.
pub fn Plait.after(self, passing: Passing) -> Plait {
  claim result.crossings.size == @crossings.size + (if @is_undone_by(passing) { -1 } else { 1 })
  claim every crossing in result.crossings {
    @crossings.has(crossing) or crossing == passing.laid_in(crossing.row)
  }

  claim every crossing in @crossings {
    result.crossings.has(crossing) or crossing == passing.reversed().laid_in(crossing.row)
  }

  // A new crossing ties both of its ribbons lower down, and no others.
  claim every ribbon: Ribbon {
    if ribbon != passing.outer and ribbon != passing.inner {
      result.depth(ribbon) == @depth(ribbon)
    } else if result.crossings.size > @crossings.size {
      result.depth(ribbon) > @depth(ribbon)
    }
  }

  // It lies in the row just below the last one on either of them.
  spec next_row = max(@depth(passing.outer), @depth(passing.inner)) + 1
  claim if not @is_undone_by(passing) {
    result.depth(passing.outer) == next_row and result.depth(passing.inner) == next_row
  }

  // Taking one out never ties a ribbon lower.
  claim if @is_undone_by(passing) {
    every ribbon: Ribbon { result.depth(ribbon) <= @depth(ribbon) }
  }

  row = max(@depth(passing.outer), @depth(passing.inner))
  var crossings = copy @crossings
  if crossings.find(passing.reversed().laid_in(row)) is some(at) {
    _ = crossings.remove(at)
  } else {
    laid = passing.laid_in(row + 1)
    at = crossings.find_where(other => laid.comes_before(other)) else crossings.size
    crossings.insert(at, laid)
  }

  Plait { crossings }
}

pub proof fn passing_back_restores(plait: Plait, passing: Passing) {
  claim plait.after(passing).after(passing.reversed()) == plait

  // Whichever way the first passing changed the plait, the second does the opposite in that row.
  next = plait.after(passing)
  row = max(plait.depth(passing.outer), plait.depth(passing.inner))
  next_row = max(next.depth(passing.outer), next.depth(passing.inner))
  prove next_row == row + (if plait.is_undone_by(passing) { -1 } else { 1 })
  prove next.is_undone_by(passing.reversed()) != plait.is_undone_by(passing)
}
