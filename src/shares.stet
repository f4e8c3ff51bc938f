// How a report shares its work among its questions.
//
// Each question is sure of a share, so that a hard one doesn't leave the rest undecided. Most need
// far less, so it may also draw on a pool that pays for all of its pass. Changing any number here
// changes the answers of searches that run out of work.
import ./budgets { Budget }

// The actions are sure of this much work between them for each kind of question, and so are the
// unintended pairs, and the intended. It takes about half a second to spend, and a usual setup
// spends a tiny part of it.
pub const visits_per_kind = 50_000_000

// The first pass's pool would pay for every share that a flaw depends on. Those are for an action's
// outcome, needs, nearest and suggestion, and for an unintended pair's outcome and suggestion.
const kinds_in_first_pool = 6

// The second pass asks four kinds of question. Its pool pays for fewer, to keep the largest reports
// with a tremor quick.
const kinds_in_second_pool = 2

// A question may draw one of this many parts of what's left, so even dozens of hard ones leave some
// for the next.
const parts_of_pool = 32

pub type Pool { per_kind: Int, left: Budget }

pub fn Pool.for_first_pass(per_kind: Int) -> Pool {
  Pool { per_kind, left: Budget { visits: kinds_in_first_pool * per_kind } }
}

pub fn Pool.for_second_pass(per_kind: Int) -> Pool {
  Pool { per_kind, left: Budget { visits: kinds_in_second_pool * per_kind } }
}

// The most that the next question may spend, if it's one of `among` of its kind.
fn Pool.allowance(self, among: Size) -> Int {
  @per_kind / among + max(@left.visits, 0) / parts_of_pool
}

pub fn Pool.ask<R>(edit self, among: Size, question: fn(edit Budget) -> R) -> R {
  @left.lend(@allowance(among), question)
}

// The most that a report ever gives a question, which is what it gives the first.
pub fn largest(among: Size) -> Budget {
  Budget { visits: Pool.for_first_pass(visits_per_kind).allowance(among) }
}
