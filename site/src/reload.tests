// What the page opens on, after a reload or on a later visit.
import json
import test_tabs { BrowserTab, becomes_true, css, role, wait }
import ./camera
import ./helpers {
  choose, color_on_glass, fall, glass, in_29, is_foot_up, is_practice, line, listed, moves_of,
  open_game, practice_from, start_of, step, step_both, step_on_the_spot, steps, store_best_climb,
  stride, text_of, top_first_light, watch_best_climb, window_size,
}
import ./rules/best_climb { BestClimb }
import ./rules/panes { Pane }
import ./rules/point { point }

with test_tabs

fn reload(tab: BrowserTab) {
  tab.reload()
  wait(200ms)
}

// The pane, and then its height, steps and slips.
fn standing(tab: BrowserTab) -> Text { text_of(tab, ".panel h2, .tally b") }

// Only a large window has the feet's tiles.
fn feet(tab: BrowserTab, part: Str) -> Text {
  tab.resize(1280, 800)
  shown = text_of(tab, ".feet {part}")
  tab.resize(360, 600)
  shown
}

test "a climb comes back as it stood after each reload, and goes on from there" {
  set_time_limit(120s)
  tab = open_game(on: :small, frame_rate: 20, pane: :sandbars)
  stride(tab, 6)
  for _ in 0..2 {
    reload(tab)
    expect standing(tab) == "Sandbars | 7 | 6 | 0" and tab.count(css("dialog")) == 0
    expect feet(tab, "b") == "30 | 10 | 30 | 24"
    expect feet(tab, "small:last-child") == "No dust | 10 specks | No dust | 3 specks"
    expect feet(tab, "[aria-current] span") == "Back right" and not is_foot_up(tab)
  }

  stride(tab, 1)
  expect standing(tab) == "Sandbars | 2 | 7 | 1"
}

test "a reload ends a slide and keeps its slip, and a fall leaves nothing to come back to" {
  set_time_limit(200s)
  tab = open_game(on: :small, frame_rate: 20, pane: :sandbars)
  stride(tab, 6)

  // This slips after three quarters of a second, and is reloaded before Space is let go.
  tab.key_down("space")
  expect becomes_true(1350ms, () => steps(tab) == "7")
  tab.reload()
  tab.key_up("space")
  expect standing(tab) == "Sandbars | 2 | 7 | 1" and feet(tab, "b") == "30 | 30 | 30 | 30"
  tab.key_down("space")
  expect is_foot_up(tab)
  wait(1350ms)
  tab.key_up("space")
  for _ in 0..9 {
    wait(700ms)
    stride(tab, 1)
  }

  wait(2s)
  expect text_of(tab, ".outcome h2") == "Down in the moss" and steps(tab) == "16"
  tab.click("Replay")
  expect line(tab) == "Move 0 of 17: The start."
  reload(tab)
  expect standing(tab) == "First Light | 0 | 0 | 0"
}

test "a slip that comes with the lift itself is saved too" {
  set_time_limit(120s)
  tab = open_game(on: :small)
  tab.store(
    :local,
    "unfinished",
    `{"pane":"misted","day":"2027-03-01","moves":[0,12,124,21,88,29,91,167,94,108,56,110,37,36],"is_lifted":false,"is_practice":false}`,
  )
  reload(tab)
  expect text_of(tab, ".gauge p") == "The other three can’t take the weight. This lift will slip."
  tab.key_down("space")
  reload(tab)
  expect text_of(tab, "#steps, .tally div:last-child b") == "15 | 1"
}

test "a foot that was in the air comes back paused, at the start of its arc" {
  set_time_limit(120s)
  tab = open_game(on: :small, frame_rate: 20, pane: :first_light)
  stride(tab, 9)
  expect feet(tab, ".front_left small:last-child") == "6 specks"
  tab.key_down("space")
  wait(500ms)
  for is_space_down in [true, false] {
    reload(tab)
    if is_space_down {
      tab.key_repeat("space")
      wait(300ms)
      tab.key_up("space")
    }

    expect steps(tab) == "9" and feet(tab, ".up > *") == "Front left | – | In the air | 3 specks"
    expect text_of(tab, ".gauge p, .balance span:first-child")
      == "Paused in mid-step. Hold again to go on. | Load 48"
  }

  step(tab, 500ms)
  expect text_of(tab, "#steps, .tally div:last-child b") == "10 | 0" and not is_foot_up(tab)
}

test "a climb that was reloaded on its way earns its stars, its record and its Watch" {
  set_time_limit(300s)
  tab = open_game(on: :small)
  var climb = start_of(:first_light)
  for tenths in in_29 {
    step_both(tab, edit climb, 100 * tenths)
    if climb.steps() is 10 | 20 { reload(tab) }
  }

  wait(2s)
  expect tab.count(css(".outcome .met")) == 3
  expect listed(tab, :first_light) == "3 stars, 29 steps, 29 moves"
  reload(tab)
  expect standing(tab) == "Just Misted | 0 | 0 | 0"
}

test "a reload in a replay gives the climb that was waiting, until that's started over" {
  set_time_limit(300s)
  tab = open_game(on: :small)
  top_first_light(tab, in_29)
  choose(tab, :downpour)
  step_on_the_spot(tab, 8)
  watch_best_climb(tab)
  tab.type("Move", "5")
  reload(tab)
  expect standing(tab) == "Downpour | 0 | 8 | 0" and tab.count(css(".replay")) == 0

  tab.click("Start over")
  expect text_of(tab, "dialog p") == "You’ll lose this climb of 8 steps."
  reload(tab)
  expect standing(tab) == "Downpour | 0 | 8 | 0" and tab.count(css("dialog")) == 0
  tab.click("Start over")
  tab.click("Start again")
  reload(tab)
  expect standing(tab) == "Just Misted | 0 | 0 | 0"
}

test "a daily climb comes back on the pane of its own day" {
  set_time_limit(120s)
  first = open_game(on: :small, frame_rate: 20, pane: :daily)
  stride(first, 4)
  first.close()
  wait(24h)
  tab = open_game(on: :small)
  expect standing(tab) == "Pane of Mar 1 | 5 | 4 | 0"
  expect text_of(tab, ".tally div:nth-child(2) dd") == "4 par 58"
  choose(tab, :daily)
  expect standing(tab) == "Today’s Pane | 0 | 0 | 0"
  tab.press("space")
  expect tab.stored(:local, "unfinished")?.contains("2027-03-02") == true
}

test "damage to the unfinished climb hides nothing else, and the next climb is saved again" {
  set_time_limit(300s)
  tab = open_game(on: :small)
  top_first_light(tab, in_29)
  tab.set_frame_rate(20)
  choose(tab, :sandbars)
  wait(200ms)
  stride(tab, 6)
  whole = tab.stored(:local, "unfinished") else panic("nothing was saved")
  fallen = whole.replace("[", "[" + "99,".repeat(11))
  for damaged in [whole[..50], whole.replace("[", "[200,"), "null", fallen] {
    tab.store(:local, "unfinished", damaged)
    reload(tab)
    expect standing(tab) == "Just Misted | 0 | 0 | 0"
    expect listed(tab, :first_light) == "3 stars, 29 steps, 29 moves"
    tab.press("space")
    reload(tab)
    expect standing(tab) == "Just Misted | 0 | 1 | 0"
  }
}

test "two tabs each go on with their own climb, and a reload gives the one that was played last" {
  set_time_limit(200s)
  first = open_game(on: :small, frame_rate: 20, pane: :sandbars)
  second = open_game(on: :small, frame_rate: 20, pane: :first_light)
  stride(first, 6)
  stride(second, 9)
  expect standing(first) == "Sandbars | 7 | 6 | 0"
  reload(first)
  expect text_of(first, ".panel h2, #steps") == "First Light | 9"

  // Now they're on the same climb, and both have a foot up at once.
  first.key_down("space")
  second.press("space")
  second.press("space")
  first.key_up("space")
  expect steps(first) == "10" and steps(second) == "11"
  reload(second)
  expect steps(second) == "10"
}

test "a tab that's only looked at, left or closed doesn't count as played" {
  set_time_limit(200s)
  state = each("paused", "sliding", "fallen")
  idle = open_game(on: :small, frame_rate: 20, pane: :after_dinner)
  store_best_climb(idle)
  match state {
    "paused" => idle.key_down("space")
    "sliding" => step(idle, 1250ms)
    else => fall(idle)
  }

  idle.hide()
  played = open_game(on: :small, frame_rate: 20, pane: :downpour)
  played.press("space")
  idle.show()
  if state == "paused" { idle.key_up("space") } else { idle.tap(glass) }
  wait(1s)
  watch_best_climb(idle)
  idle.click("Play")
  wait(1500ms)
  idle.press("escape")
  idle.click("Sound")
  if state != "fallen" { choose(idle, :after_dinner) }
  idle.hide()
  idle.close()
  reload(played)
  expect standing(played) == "Downpour | 0 | 1 | 0"
}

test "resuming a foot, starting over or choosing a pane in a tab makes it the one played last" {
  set_time_limit(120s)
  way = each("resume", "start over", "choose")
  last = open_game(on: :small, frame_rate: 20, pane: :sandbars)
  last.key_down("space")
  last.hide()
  open_game(on: :small, frame_rate: 20, pane: :downpour).press("space")
  last.show()
  last.key_up("space")
  match way {
    "resume" => last.key_down("space")
    "start over" => last.click("Start over")
    else => choose(last, :misted)
  }

  reload(last)
  expect standing(last) == "{if way == "resume" { "Sandbars" } else { "First Light" }} | 0 | 0 | 0"
  expect last.is_visible("Paused in mid-step. Hold again to go on.") == (way == "resume")
}

test "a practice comes back as its take-backs left it, and still earns nothing" {
  set_time_limit(200s)
  tab = open_game(on: :small, frame_rate: 20, pane: :downpour)
  tab.press("space")
  practice_from(tab, 28)
  reload(tab)
  expect text_of(tab, ".panel h2, #steps") == "First Light | 28" and is_practice(tab)
  tab.click("Take back")
  reload(tab)
  expect steps(tab) == "27" and is_practice(tab)

  for _ in 0..2 { step(tab, 1300ms) }
  wait(2s)
  expect text_of(tab, ".outcome h2, .outcome strong") == "The moth is yours | Practice"
  expect tab.stored_keys(:local) == ["climb/first_light"]
  tab.click("Take back")
  reload(tab)
  expect steps(tab) == "28" and is_practice(tab)

  watch_best_climb(tab)
  tab.click("Practice from here")
  tab.click("Start practice")
  reload(tab)
  expect standing(tab) == "First Light | 0 | 0 | 0" and not is_practice(tab)
}

test "if the browser refuses a climb, nothing is said, and no earlier state of it comes back" {
  set_time_limit(120s)
  tab = open_game(on: :small, frame_rate: 20, pane: :sandbars)
  tab.press("space")
  page = tab.screen()
  tab.set_storage_full(true)
  tab.press("space")
  expect steps(tab) == "2" and tab.count(role(:alert)) == 0
  expect tab.screen().lines().size == page.lines().size
  reload(tab)
  expect standing(tab) == "First Light | 0 | 0 | 0"

  tab.press("space")
  tab.set_storage_full(false)
  tab.press("space")
  reload(tab)
  expect steps(tab) == "2"
}

test "an unfinished climb gives up its room to the record and the best climb" {
  set_time_limit(300s)
  tab = open_game(on: :small)
  record = `{"bests":{"first_light":{"stars":3,"steps":29}}}`
  best = json.encode(BestClimb { moves: moves_of(in_29) })

  // Chromium lets a site keep 5 MB of characters, counting the keys. This leaves room for those
  // two and for Stet's own note of about 110, but not for the unfinished climb's 180 as well.
  room = "records{record}climb/first_light{best}".size + 160
  tab.store(:local, "filler", "x".repeat(5 * 1024 * 1024 - "filler".size - room))
  var climb = start_of(:first_light)
  for tenths in in_29[..28] { step_both(tab, edit climb, 100 * tenths) }
  expect tab.stored_keys(:local) == ["filler", "unfinished"]
  step(tab, 1300ms)
  expect listed(tab, :first_light) == "3 stars, 29 steps, 29 moves"

  // It really is full.
  choose(tab, :misted)
  tab.press("space")
  expect steps(tab) == "1" and tab.stored(:local, "unfinished") is none
}

test "the view starts at the gecko, with its prints behind it" {
  set_time_limit(120s)
  tab = open_game(on: :small, frame_rate: 20)
  var climb = start_of(:first_light)
  for tenths in in_29[..20] { step_both(tab, edit climb, 100 * tenths) }
  tab.resize(1280, 800)
  wait(3s)
  shown = camera.following(window_size, climb.body().y)
  places = [climb.hold(:front_left).place + point(3.0, 0.0), climb.prints[12].hold.place]
  before = places.map(place => color_on_glass(tab, shown, place))
  tab.reload()
  wait(100ms)
  expect before[0].r > 190 and places.map(place => color_on_glass(tab, shown, place)) == before
}
