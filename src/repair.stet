// How long repairs take, and how far along they are when they're found under way.
import random { Rng }
import ./draws { unit_exponential }

pub type Days = F64 where it >= 0.0 and it.is_finite()

// How long a failed machine takes to get back to the shelf. Repairs don't wait for each other.
pub type Repair = fixed(Days) | uniform(Window) | exponential(mean: Days)

pub data Window { shortest: Days, longest: Days } where shortest <= longest

pub fn Repair.mean(self) -> F64 {
  match self {
    :fixed(days) | :exponential(days) => days
    :uniform(window) => window.shortest / 2.0 + window.longest / 2.0
  }
}

pub fn Repair.draw(self, edit rng: Rng) -> F64 {
  match self {
    :fixed(days) => days
    :uniform(window) => window.shortest + (window.longest - window.shortest) * rng.float()
    :exponential(mean) => mean * unit_exponential(edit rng)
  }
}

// Draws what's left of a repair that's under way at a random moment. A repair is caught in
// proportion to its length, so this isn't a share of an ordinary `draw`.
pub fn Repair.draw_remainder(self, edit rng: Rng) -> F64 {
  require @mean() > 0.0

  match self {
    :fixed(days) => days * rng.float()
    :uniform(window) => {
      // The square of a caught repair's length is uniform. As a share, it can't overflow.
      least = (window.shortest / window.longest).powi(2)
      length = window.longest * (least + (1.0 - least) * rng.float()).sqrt()
      length * rng.float()
    }
    :exponential(_) => @draw(edit rng)  // It has no memory.
  }
}

// How a past batch stands now. Each of its machines is still away with the same chance, and draws
// what's left of its repair from `left`, independently of the others.
pub data Progress { still_away: F64, left: Repair }

// Draws how far along a batch is, given that one of its machines is found away at a random moment.
pub fn Repair.draw_progress(self, edit rng: Rng) -> Progress {
  require @mean() > 0.0

  match self {
    :fixed(_) => Progress { still_away: 1.0, left: :fixed(@draw_remainder(edit rng)) }
    :uniform(window) => {
      // The part of a caught repair that's over is spread just as the part that's left is.
      age = @draw_remainder(edit rng)
      left = Window { shortest: max(window.shortest - age, 0.0), longest: window.longest - age }
      still_away = if age <= window.shortest {
        1.0
      } else {
        left.longest / (window.longest - window.shortest)
      }

      Progress { still_away, left: :uniform(left) }
    }
    // The age is exponential, which makes the chance of outlasting it uniform.
    :exponential(_) => Progress { still_away: rng.float(), left: self }
  }
}
