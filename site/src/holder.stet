// Only the key, the mouse or the finger that lifted a foot can plant it.

pub type Holder = key | mouse | pointer(Int)

var current: Holder? = none

// It's false if something else is holding already.
pub fn grab(by: Holder) -> Bool {
  if @current is not none { return false }
  @current = by
  true
}

// It's false if this wasn't what was holding.
pub fn give_up(by: Holder) -> Bool {
  if @current != by { return false }
  clear()
  true
}

pub fn clear() { @current = none }
pub fn is_touch() -> Bool { @current is some(:pointer(_)) }
