// The steps that a search has left.
//
// Code outside this module can't read how many those are, or copy a budget to try it out. So the
// only way that a budget can affect a search is to refuse it a step, and a search that's never
// refused does just what it would on any larger budget. Don't add a method that tells what's left.

must not panic

pub unique type Budget { steps_left: Size }

pub data OutOfSteps {}

pub fn Budget.new(steps: Size) -> Budget {
  claim result.left() == steps

  Budget { steps_left: steps }
}

// Work is paid for before it's done, so the budget is never overrun.
pub fn Budget.spend(edit self, steps: Size, times: Size = 1) {
  claim fails == (steps * times > (old self).left())
  claim @left() == (old self).left() - if fails { 0 } else { steps * times }

  total = steps.checked_mul(times) else fail OutOfSteps {}
  if total > @steps_left { fail OutOfSteps {} }
  @steps_left -= total
}

// Only claims can call this.
pub spec fn Budget.left(self) -> Int { @steps_left }
