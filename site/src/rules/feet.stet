// The four feet, and the order in which they move. Left and right are as the player sees them.

pub table Foot | label: Str    | side: F64 | is_front: Bool {
  back_left    | "Back left"   | -1.0      | false
  front_left   | "Front left"  | -1.0      | true
  back_right   | "Back right"  | 1.0       | false
  front_right  | "Front right" | 1.0       | true
}

// The foot whose turn it is after this many steps. Real geckos walk in this order too.
pub fn foot_after(steps: Size) -> Foot {
  match steps % 4 {
    0 => :back_left
    1 => :front_left
    2 => :back_right
    else => :front_right
  }
}

// No foot is skipped or moved twice in a round, and every round is like the one before.
pub proof fn feet_take_turns(steps: u32) {
  spec first = Int(steps)
  claim every foot: Foot {
    any later in 0..4 { foot_after(first + later) == foot }
  }

  claim foot_after(first + 4) == foot_after(first)
  claim [0, 1, 2, 3].map(foot_after) == [Foot.back_left, :front_left, :back_right, :front_right]
}

expect [0, 1, 2, 3, 4].map(steps => foot_after(steps).label)
  == ["Back left", "Front left", "Back right", "Front right", "Back left"]
