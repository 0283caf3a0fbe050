// Chances, ranges of them, and what a range says about the planner's target. These are exact
// decimals, so that no verdict depends on how a float was rounded.

pub type Percent = Decimal(9)
pub type Chance = Percent where 0 <= it <= 100

// A range that is likely to contain the true chance of a shortage. It includes both ends.
pub data Bounds { low: Chance, high: Chance } where low <= high

pub type Verdict = insufficient | undecided | sufficient

// The target is the highest acceptable chance, so a chance that equals it is acceptable.
pub fn Bounds.verdict(self, target: Chance) -> Verdict {
  claim (result == :sufficient) == (@high <= target)
  claim (result == :insufficient) == (@low > target)

  // If the range contains the true chance, a verdict is never wrong.
  claim every truth: Chance {
    if @low <= truth <= @high {
      if truth > target { result != :sufficient } else { result != :insufficient }
    }
  }

  if @high <= target { :sufficient } else if @low > target { :insufficient } else { :undecided }
}
