// Which dialog is open. menus.stet draws it.
import ./game

pub type Kind = panes | help | start_over | practice

pub var open: Kind? = none

pub fn show(kind: Kind) {
  game.interrupt()
  @open = kind
}

// If the focus went back to the dialog's button, the next Space would open it again.
pub fn close() {
  @open = none
  Window.focus("glass")
}
