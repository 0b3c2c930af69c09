// The steps that a search may spend on finding room for stories, on one page or in an edition.
//
// Which stories run matters most, so that has the first call on the budget, and what it doesn't
// spend goes to the later stages. No rule depends on these shares, but changing one changes
// answers.

// A search for room that fails spends all that it's given, so each gets only one of this many parts
// of what's left in the pool. The more important stories ask first, and so get the most.
const parts_of_pool = 4

pub type Fund {
  pub readonly pool: Int,
  // What a story gets even when the pool is empty.
  pub readonly least_share: Int,
  pub readonly spent: Int = 0,
}

// Half of the budget is pooled. A further quarter is split evenly, so that stories which don't fit
// can't leave those behind them with no steps.
pub fn Fund.for_stories(budget: Int, story_count: Size) -> Fund {
  Fund { pool: budget / 2, least_share: budget / 4 / max(story_count, 1) }
}

// An edition's tries with a new jump have the last quarter, so that they take no steps from the
// tries without one.
pub fn Fund.for_jumps(budget: Int) -> Fund { Fund { pool: budget / 4, least_share: 0 } }

// The steps that the next search for room may take.
pub fn Fund.share(self) -> Int { max((@pool - @spent) / parts_of_pool, @least_share) }

// Whether this is what's left of another fund, once it has paid these steps out of one share.
pub spec fn Fund.has_paid(self, before: Fund, steps: Int) -> Bool {
  @pool == before.pool
    and @least_share == before.least_share
    and @spent == before.spent + steps
    and steps >= 0
    and (steps <= max(@least_share, 0) or @spent <= @pool)
}

pub fn Fund.spend(edit self, steps: Int) { @spent += steps }

// No more is spent than this many shares could add up to.
pub spec fn Fund.has_paid_at_most(self, shares: Int) -> Bool {
  0 <= @spent <= max(@pool, 0) + shares * max(@least_share, 0)
}
