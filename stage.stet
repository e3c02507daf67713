// The stages of a search, and when it moves from one to the next. A stage is an order of the sites
// and a rule for which one to admit.
//
// 1. In the seed's order, it admits the first site that's outside. Most searches end here.
// 2. When it runs out of admissions, it admits the farthest site instead.
// 3. When either of those runs out of budget, the sites are shuffled again by their hash, and it
//    admits the first site again. A usual order hardly ever gets this far.
// 4. When it runs out of admissions again, it admits the farthest site until it's over.
//
// The limit on admissions protects accuracy, and the budget of work protects time.

// Each admission leaves a little rounding in the centre, and may widen the tolerance. This many
// stay well within the accuracy that's promised, and a million points in 10 dimensions need about
// half as many. The budget doesn't replace this limit, since admitting a site near the front costs
// almost nothing, and an order that's built against the seed can do that thousands of times.
pub const most_admissions_in_order = 1000

// How many passes over the sites a whole budget buys, under each rule. A random order averages at
// most about 2.5 * n in order, and 9 * n for the farthest, so it hardly ever runs out.
//
// So an order that's built against the seed can waste 4 * (n + 2) passes, or (n + 2)^2 if the sites
// are placed for it too, which is 25 in 3D. An admission takes at most one pass, so from about 250
// dimensions the admissions run out first, and the budget no longer makes such an order cheaper.
pub fn most_passes_in_order(dimension: Int) -> F64 { 4.0 * (F64(dimension) + 2.0) }
fn most_passes_for_farthest(dimension: Int) -> F64 { (F64(dimension) + 2.0).powi(2) }

pub type Order =
  | seeded(F64)  // The caller's seed chose it. This share of its budget is left.
  | hashed  // A hash of the sites chose it. Nobody can build against that, so it has no budget.

pub type Rule =
  | first(Size)  // Welzl's, which admits the first site outside. This many admissions are left.
  | farthest     // Gärtner's, which admits the farthest site, and so takes a whole pass each time.

pub data Stage { order: Order = :seeded(1.0), rule: Rule = :first(most_admissions_in_order) }

pub fn Stage.is_over_budget(self) -> Bool { @order is :seeded(budget) and budget < 0.0 }

// Accounts for one admission, for which the search passed over `passed` of its `count` sites.
// Without `inline`, a search was measured to need more stack, which limits the dimension.
pub inline fn Stage.charge(edit self, passed: Size, count: Size, dimension: Int) {
  match @rule {
    :first(left) => {
      @spend(F64(passed) / (F64(count) * most_passes_in_order(dimension)))
      @rule = if left > 1 { :first(left - 1) } else { :farthest }
    }
    :farthest => @spend(1.0 / most_passes_for_farthest(dimension))
  }
}

fn Stage.spend(edit self, share: F64) {
  if edit @order is :seeded(budget) { budget -= share }
}
