// Limits a search by the work that it does. Counting work instead of time gives a setup the same
// report on every machine.

// How much more work may be done, counted in visits to a signal.
pub data Budget { visits: Int }

pub fn Budget.is_spent(self) -> Bool { @visits <= 0 }

// Does some work on a budget of its own, and pays for what that used.
pub fn Budget.lend<R>(edit self, visits: Int, work: fn(edit Budget) -> R) -> R {
  var loan = Budget { visits }
  answer = work(edit loan)
  @visits -= visits - loan.visits
  answer
}

// Takes one step of a bisection. The steps nearest to the edge are the hardest, and one that can't
// be decided mustn't spend what the rest need.
pub fn Budget.probe<R>(edit self, work: fn(edit Budget) -> R) -> R { @lend(@visits / 16, work) }
