import json
import random
import test_tabs { BrowserTab, TestColor, css, open_blank_tab, wait }
import time { Date }
import ./camera { Camera }
import ./play { Play }
import ./rules/best_climb { BestClimb }
import ./rules/climb { Climb }
import ./rules/moves { Move }
import ./rules/panes { Course, Pane }
import ./rules/point { Point }
import ./rules/scout
import ./rules/stepping { take_step }

pub const glass = css("#glass")
pub const window_size = Point { x: 1280.0, y: 800.0 }

// A small window and few frames are quicker to paint, and with fewer than 10 a second the game
// slows down. A hold has to be a whole number of frames, so a stride needs 20.
pub table Device | width: Int | height: Int | frame_rate: Int | has_touch_screen: Bool {
  large          | 1280       | 800         | 20              | false
  small          | 360        | 600         | 10              | false
  phone          | 390        | 664         | 10              | true
}

// `records` is saved before the page opens, and `pane` is chosen afterward.
pub fn open_game(
  on: Device = :large,
  frame_rate: Int? = none,
  zone: Str? = none,
  records: Str? = none,
  pane: Pane? = none,
) -> BrowserTab {
  tab = open_blank_tab()
  if on.has_touch_screen { tab.add_touch_screen() }
  if zone is some(name) { tab.set_time_zone(name) }
  if records is some(text) { tab.store(:local, "records", text) }
  tab.set_frame_rate(frame_rate else on.frame_rate)
  tab.resize(on.width, on.height)
  tab.visit("/")
  if pane is some(chosen) { choose(tab, chosen) }
  wait(200ms)
  tab
}

pub fn step(tab: BrowserTab, held_for: Duration) {
  tab.key_down("space")
  wait(held_for)
  tab.key_up("space")
}

pub fn step_on_the_spot(tab: BrowserTab, count: Int) {
  for _ in 0..count { tab.press("space") }
}

// These are short enough to be quick, and long enough to gain some height.
pub fn short_steps(tab: BrowserTab, count: Int) {
  for _ in 0..count { step(tab, 500ms) }
}

pub type Input = key | mouse | finger

pub fn push_down(tab: BrowserTab, input: Input) {
  match input {
    :key => tab.key_down("space")
    :mouse => tab.pointer_down()
    :finger => tab.finger_down(glass, 180.0, 300.0)
  }
}

pub fn let_up(tab: BrowserTab, input: Input) {
  match input {
    :key => tab.key_up("space")
    :mouse => tab.pointer_up()
    :finger => tab.finger_up()
  }
}

pub fn text_of(tab: BrowserTab, selector: Str) -> Text { tab.texts(css(selector)).join(" | ") }
pub fn steps(tab: BrowserTab) -> Text { text_of(tab, "#steps") }
pub fn line(tab: BrowserTab) -> Text { text_of(tab, ".replay p") }

pub fn is_practice(tab: BrowserTab) -> Bool {
  tab.is_visible(css("header strong", text: "Practice"))
}

pub fn is_foot_up(tab: BrowserTab) -> Bool { tab.count(css(".feet .up")) > 0 }

// This is long enough for a foot to get to the tip of its arc, and no longer.
pub const full_stride = 1350ms

pub fn stride(tab: BrowserTab, count: Int) {
  for _ in 0..count { step(tab, full_stride) }
}

// The heaviest gecko slips on any full stride, so this is the quickest way to end a climb.
pub fn slip_twice(tab: BrowserTab) {
  choose(tab, :after_dinner)
  for _ in 0..2 {
    step(tab, full_stride)
    wait(700ms)
  }
}

// Falls off After Dinner, and waits for the result.
pub fn fall(tab: BrowserTab) {
  slip_twice(tab)
  step(tab, 3500ms)
}

// Strides until the gecko has fallen, and waits for the result. A stride needs 20 frames a second.
pub fn stride_to_fall(tab: BrowserTab, pane: Pane) {
  choose(tab, pane)
  tab.set_frame_rate(20)
  wait(200ms)
  while tab.count(css(".gauge")) == 1 {
    slips = text_of(tab, ".tally div:last-child b")
    stride(tab, 1)
    if text_of(tab, ".tally div:last-child b") != slips { wait(700ms) }
  }

  wait(2s)
}

// The tests time a hold by figures of their own, so that they notice if play.stet's change.
const first_notch_ms = 150
const notch_ms = 12

fn ms_to_reach(notches: Int) -> Int { first_notch_ms + notch_ms * (notches - 1) }
fn notches_in(held_ms: Int) -> Int { max((held_ms - ms_to_reach(0)) / notch_ms, 0) }

// Takes a step in the page and on a copy of its climb, and waits out any slide.
pub fn step_both(tab: BrowserTab, edit climb: Climb, held_ms: Int) {
  slips = climb.slips
  step(tab, Duration.from_ms(held_ms))
  take_step(edit climb, notches_in(held_ms))
  if climb.slips > slips { wait(700ms) }
}

// Plays as the scout would, in the page and on a copy of its climb, and returns that copy.
pub fn climb_carefully(tab: BrowserTab, take climb: Climb, frame_ms: Int = 50) -> Climb {
  while not climb.is_over() {
    step_both(tab, edit climb, ms_to_reach(scout.best_reach(climb)) / frame_ms * frame_ms)
  }

  climb
}

// The scout's way to the top.
pub fn scouted_moves(take climb: Climb) -> List<Move> {
  var moves = List<Move>()
  while not climb.is_over() {
    reach = scout.best_reach(climb)
    moves.push(reach)
    take_step(edit climb, reach)
  }

  moves
}

// Ways up First Light, as the tenths of a second that each foot is held for. The last has a slip.
pub const in_28: List<Int> = [
  13, 13, 13, 13, 13, 9, 13, 13, 13, 11, 13, 13, 12, 13, 11, 13, 13, 13, 13, 13, 13, 13, 12, 7, 13,
  13, 13, 13,
]

pub const in_29: List<Int> = [
  13, 13, 13, 13, 13, 13, 13, 13, 13, 13, 13, 12, 10, 13, 11, 13, 13, 9, 13, 13, 10, 13, 13, 6, 10,
  13, 11, 13, 13,
]

pub const in_35: List<Int> = [
  13, 13, 13, 13, 13, 13, 13, 13, 13, 8, 13, 13, 12, 13, 12, 13, 13, 13, 13, 13, 13, 13, 12, 13, 9,
  9, 13, 13, 10, 9, 9, 13, 13, 12, 13,
]

// Adds three rounds of steps on the spot, which change nothing on the bare glass near the bottom.
pub fn dawdling(holds: [Int], after: Size = 0) -> List<Int> {
  holds[..after] + List.filled(12, 0) + holds[after..]
}

pub fn moves_of(holds: [Int]) -> List<Move> { holds.map(tenths => notches_in(100 * tenths)) }

// This stands in for a climb of First Light in 29 steps.
pub fn store_best_climb(tab: BrowserTab) {
  tab.store(:local, "climb/first_light", json.encode(BestClimb { moves: moves_of(in_29) }))
}

pub fn watch_best_climb(tab: BrowserTab) {
  tab.click("Panes")
  tab.click("Watch First Light")
}

// Leaves the page in a practice on First Light, with the glass ready for a press.
pub fn practice_from(tab: BrowserTab, move: Int) {
  store_best_climb(tab)
  watch_best_climb(tab)
  tab.type("Move", "{move}")
  tab.click("Practice from here")
  wait(600ms)
}

// Leaves a climb of 8 steps on Just Misted with its ninth foot up, and returns the page's words.
pub fn leave_a_foot_up(tab: BrowserTab) -> Text {
  store_best_climb(tab)
  choose(tab, :misted)
  short_steps(tab, 8)
  tab.key_down("space")
  wait(400ms)
  tab.click("Panes")
  tab.key_up("space")
  tab.press("escape")
  expect text_of(tab, ".gauge p, .balance span:first-child")
    == "Paused in mid-step. Hold again to go on. | Load 54"
  text_of(tab, "main")
}

// Takes these steps from the bottom of First Light, and waits for the result.
pub fn top_first_light(tab: BrowserTab, holds: [Int]) {
  var climb = start_of(:first_light)
  for tenths in holds { step_both(tab, edit climb, 100 * tenths) }
  wait(2s)
}

// A test's clock starts on this day.
pub fn course_of(pane: Pane) -> Course { pane.course(Date.of(2027, 3, 1) else panic("not a date")) }

pub fn start_of(pane: Pane) -> Climb { course_of(pane).start }

// Plays to the end, with holds of any length and a pause in each. The list has the climb as it
// stood at the start and after each move.
pub fn play_at_random(start: Climb, seed: Int) -> (Play, List<Climb>) {
  var rng = random.new(seed), play = Play(start), stood: List<Climb> = [start]
  while not play.climb.is_over() {
    for _ in 0..2 {
      play.pause()
      play.hold()
      play.advance(rng.float() * 1400.0)
      if not play.is_lifted() { break }
    }

    play.release()
    play.advance(700.0)
    stood.push(play.climb)
  }

  (play, stood)
}

pub fn choose(tab: BrowserTab, pane: Pane) {
  tab.click("Panes")
  tab.click(css(".panes button", showing: pane.title))
}

// What the list shows of a pane, such as "3 stars, 29 steps, 29 moves".
pub fn listed(tab: BrowserTab, pane: Pane) -> Text {
  row = ".panes li:nth-child({Int(pane) + 1})"
  tab.click("Panes")
  record = "{tab.count(css("{row} .earned"))} stars, {text_of(tab, "{row} .best")}"
  var moves = "no"
  if tab.count(css("{row} button", text: "Watch")) == 1 {
    tab.click("Watch {pane.title}")
    expect text_of(tab, ".panel h2") == pane.title and tab.is_focused("Play")
    moves = line(tab).replace("Move 0 of ", "").replace(": The start.", "")
  }

  tab.press("escape")
  "{record}, {moves} moves"
}

pub fn color_on_glass(tab: BrowserTab, shown: Camera, place: Point) -> TestColor {
  pixel = shown.to_window(place)
  tab.color_at(glass, pixel.x, pixel.y)
}
