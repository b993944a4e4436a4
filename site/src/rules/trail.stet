// A trail is every step that has been danced. It keeps no earlier plaits: going back really dances
// the steps in reverse, under the same rules as going forward.
import ./green { Green, Step, Troupe, stepping_back_restores }

pub type Trail { start: Green, pub readonly steps: List<Step>, pub readonly green: Green }
  claim @start.plait.crossings.is_empty()
  claim danced(@start, @steps) == @green

spec fn danced(start: Green, steps: [Step]) -> Green? {
  last = steps.last() else return start
  before = danced(start, steps[..steps.size - 1]) else return none
  before.after(last)
}

pub fn Trail.new(troupe: Troupe) -> Trail {
  start = Green(troupe)
  Trail { start, steps: [], green: start }
}

// This trail is the earlier one, with any number of steps added.
pub spec fn Trail.continues(self, earlier: Trail) -> Bool {
  @start == earlier.start and earlier.steps.is_prefix_of(@steps)
}

// Returns false, and changes nothing, if the step isn't allowed.
pub fn Trail.attempt(edit self, step: Step) -> ignorable Bool {
  claim if (old @green).after(step) is some(next) { result and @green == next } else { not result }
  claim if result { @steps == old @steps + [step] } else { identical(self, old self) }
  claim @continues(old self)

  @green = @green.after(step) else return false
  @steps.push(step)
  true
}

// Dances backward until only the first `count` steps are left.
pub fn Trail.retrace_to(edit self, count: Size) {
  require count <= @steps.size

  claim @steps == (old @steps)[..count]

  // It comes back to just what it was when it had that many.
  claim every earlier: Trail {
    if (old self).continues(earlier) and earlier.steps.size == count { self == earlier }
  }

  // Exactly reversing the whole dance empties the plait, and brings everyone home.
  claim if count == 0 { @green.plait.crossings.is_empty() and @green == old @start }

  while @steps.size > count { @step_back() }
}

fn Trail.step_back(edit self) {
  require not @steps.is_empty()

  claim @steps == (old @steps)[..old @steps.size - 1] and @start == old @start

  step = @steps.remove(@steps.size - 1)
  spec before = danced(@start, @steps) else @start
  proof stepping_back_restores(before, step, @green)
  back = @green.after(step.reversed())

  // So the panic below can't happen.
  prove back is not none
  @green = back else panic("a step couldn't be taken back")
}
