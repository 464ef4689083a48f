// The player's own day, which decides the daily pane.
import locale
import time { Date }
import ./rules/panes { Course }

pub var today = read_today()

fn read_today() -> Date { locale.local_date(Clock.now()) else time.date(Clock.now()) }

pub fn read_again() { @today = read_today() }

// A daily pane stays after its midnight, until the player chooses another.
pub fn is_outdated(course: Course) -> Bool { course.pane == :daily and course.day != @today }

// A timer set for midnight would be late after the device has slept. A hidden tab has no frames, so
// this rests until it's shown.
task follow {
  loop {
    await sleep(1s)
    _ = await Window.next_frame()
    read_again()
  }
}
