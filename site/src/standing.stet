// Where the player stands with the firm and its clerk.

pub const most_marks = 10
pub const pounds_vouched_per_mark = 2

pub type Marks = Int where 0 <= it <= most_marks

// The debt is in pounds.
pub data Standing { debt: Int = 12, trust: Marks = 3, fondness: Marks = 0 }

pub data Effect { debt: Int = 0, trust: Int = 0, fondness: Int = 0 }

// A letter's effects are added up before they're limited, so their order doesn't matter.
pub fn Standing.after(self, effects: [Effect]) -> Standing {
  Standing {
    debt: max(0, @debt + effects.sum(effect => effect.debt)),
    trust: (@trust + effects.sum(effect => effect.trust)).clamp(0, most_marks),
    fondness: (@fondness + effects.sum(effect => effect.fondness)).clamp(0, most_marks),
  }
}

// The largest debt that the clerk would ask his employer to forgive.
pub fn Standing.vouched_for(self) -> Int { @trust * pounds_vouched_per_mark }

pub fn Effect.is_gain(self) -> Bool {
  self != Effect {} and @debt <= 0 and @trust >= 0 and @fondness >= 0
}

pub fn Effect.is_loss(self) -> Bool {
  self != Effect {} and @debt >= 0 and @trust <= 0 and @fondness <= 0
}
