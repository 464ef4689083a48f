// A browser may keep a page that has been left, and show it again for Back or Forward. That's a
// later visit, and the player may have climbed on in between.
import browser
import ./dialogs
import ./game
import ./unfinished

var unfinished_on_leaving: Text? = none

// These are listeners and not a task, so that they've run before any press can come.
pub fn follow() {
  window.on_pagehide(_ => @unfinished_on_leaving = unfinished.saved_text())
  window.on_pageshow(event => if event.persisted { come_back() })
}

fn come_back() {
  // Returning doesn't count as playing.
  claim never uses Storage.set

  if unfinished.saved_text() == @unfinished_on_leaving { return }
  game.reopen()
  dialogs.close()
}
