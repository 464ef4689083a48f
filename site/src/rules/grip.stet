// How hard a foot holds on, and how hard the gecko pulls on it. Both are whole numbers in the same
// unit, so that the figures on the page are exactly the ones that decide a slip.

pub const toe_capacity = 10
pub const grip_per_speck = 2
pub const full_reach = 100
pub const full_reach_load = 30

// How many specks of dust one foot is carrying.
pub type Specks = Int where 0 <= it <= toe_capacity

// How far along its arc a lifted foot is, in percent.
pub type Reach = Int where 0 <= it <= full_reach

// The load of a gecko that isn't reaching.
pub type Weight = Int where 1 <= it <= 90

// `grip` is what a foot with no dust gets, and `wear` is how many specks it leaves as it peels off.
pub table Surface | label: Str    | grip: Int | wear: Int {
  clean           | "Clean patch" | 40        | 5
  plain           | "Plain glass" | 30        | 3
  wet             | "Droplet"     | 10        | 10
}

pub fn grip(surface: Surface, specks: Specks) -> Int {
  claim 0 <= result <= surface.grip
  claim if specks == 0 { result == surface.grip }

  max(surface.grip - grip_per_speck * specks, 0)
}

// A grip in a word, for choosing a color.
pub type Strength = poor | weak | sound | strong

pub fn strength(grip: Int) -> Strength {
  if grip > 30 { :strong } else if grip > 24 { :sound } else if grip > 14 { :weak } else { :poor }
}

pub fn load(weight: Weight, reach: Reach) -> Int {
  claim weight <= result <= weight + full_reach_load
  claim if reach == 0 { result == weight }
  claim if reach == full_reach { result == weight + full_reach_load }

  weight + full_reach_load * reach / full_reach
}

// The furthest reach that this much grip can carry, or none if it can't even carry a lift.
pub fn safe_reach(weight: Weight, support: Int) -> Reach? {
  claim (result is none) == (load(weight, 0) > support)
  claim if result is some(limit) {
    every reach: Reach { (load(weight, reach) <= support) == (reach <= limit) }
  }

  if support < weight { return none }
  if support >= weight + full_reach_load { return full_reach }
  ((support - weight + 1) * full_reach - 1) / full_reach_load
}

// These are the README's figures, written out again so that a change to one has to be meant.
pub proof fn figures_are_as_promised(specks: Specks, weight: Weight, reach: Reach) {
  claim grip(:clean, specks) == 40 - 2 * specks
  claim grip(:plain, specks) == 30 - 2 * specks
  claim grip(:wet, specks) == if specks < 5 { 10 - 2 * specks } else { 0 }
  claim toe_capacity == 10
  claim Surface.clean.wear == 5 and Surface.plain.wear == 3 and Surface.wet.wear >= specks
  claim load(weight, reach) == weight + 3 * reach / 10
}

// The player is never punished for care: less dust never grips worse, and a shorter reach never
// pulls harder.
pub proof fn care_never_hurts(surface: Surface, weight: Weight) {
  claim every less: Specks {
    every more: Specks {
      if less <= more { grip(surface, less) >= grip(surface, more) }
    }
  }

  claim every near: Reach {
    every far: Reach {
      if near <= far { load(weight, near) <= load(weight, far) }
    }
  }
}

expect [grip(:clean, 0), grip(:plain, 4), grip(:plain, 10), grip(:wet, 7)] == [40, 22, 10, 0]
expect [load(52, 0), load(52, 50), load(52, 100)] == [52, 67, 82]
expect [safe_reach(52, 51), safe_reach(52, 52), safe_reach(52, 70)] == [none, 3, 63]
