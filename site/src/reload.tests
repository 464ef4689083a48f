// What the page opens on, after a reload or on a later visit.
import test_tabs { BrowserTab, becomes_true, css, wait }
import ./helpers {
  choose, in_29, is_foot_up, line, listed, open_small_game, start_of, step, step_both, steps,
  stride, text_of, top_first_light, watch_kept,
}
import ./rules/panes { Pane }

with test_tabs

// A stride needs 20 frames a second.
fn open_on(pane: Pane) -> BrowserTab {
  tab = open_small_game()
  tab.set_frame_rate(20)
  choose(tab, pane)
  wait(200ms)
  tab
}

fn reload(tab: BrowserTab) {
  tab.reload()
  wait(200ms)
}

// The pane, and then its height, steps and slips.
fn standing(tab: BrowserTab) -> Text { text_of(tab, ".panel h2, .tally b") }

// Only a large window has the feet's tiles.
fn feet(tab: BrowserTab, part: Str) -> Text {
  tab.resize(1280, 800)
  shown = text_of(tab, ".feet {part}")
  tab.resize(360, 600)
  shown
}

test "a climb comes back as it stood after each reload, and goes on from there" {
  set_time_limit(120s)
  tab = open_on(:sandbars)
  stride(tab, 6)
  for _ in 0..2 {
    reload(tab)
    expect standing(tab) == "Sandbars | 7 | 6 | 0" and tab.count(css("dialog")) == 0
    expect feet(tab, "b") == "30 | 10 | 30 | 24"
    expect feet(tab, "small:last-child") == "No dust | 10 specks | No dust | 3 specks"
    expect feet(tab, "[aria-current] span") == "Back right" and not is_foot_up(tab)
  }

  stride(tab, 1)
  expect standing(tab) == "Sandbars | 2 | 7 | 1"
}

test "a reload ends a slide and keeps its slip, and a fall leaves nothing to come back to" {
  set_time_limit(200s)
  tab = open_on(:sandbars)
  stride(tab, 6)

  // This slips after three quarters of a second, and is reloaded before Space is let go.
  tab.key_down("space")
  expect becomes_true(1350ms, () => steps(tab) == "7")
  tab.reload()
  tab.key_up("space")
  expect standing(tab) == "Sandbars | 2 | 7 | 1" and feet(tab, "b") == "30 | 30 | 30 | 30"
  tab.key_down("space")
  expect is_foot_up(tab)
  wait(1350ms)
  tab.key_up("space")
  for _ in 0..9 {
    wait(700ms)
    stride(tab, 1)
  }

  wait(2s)
  expect text_of(tab, ".outcome h2") == "Down in the moss" and steps(tab) == "16"
  tab.click("Replay")
  expect line(tab) == "Move 0 of 17: The start."
  reload(tab)
  expect standing(tab) == "First Light | 0 | 0 | 0"
}

test "a foot that was in the air comes back paused, at the start of its arc" {
  set_time_limit(120s)
  tab = open_on(:first_light)
  stride(tab, 9)
  expect feet(tab, ".front_left small:last-child") == "6 specks"
  tab.key_down("space")
  wait(500ms)
  for is_space_down in [true, false] {
    reload(tab)
    if is_space_down {
      tab.key_repeat("space")
      wait(300ms)
      tab.key_up("space")
    }

    expect steps(tab) == "9" and feet(tab, ".up > *") == "Front left | – | In the air | 3 specks"
    expect text_of(tab, ".gauge p, .balance span:first-child")
      == "Paused in mid-step. Hold again to go on. | Load 48"
  }

  step(tab, 500ms)
  expect text_of(tab, "#steps, .tally div:last-child b") == "10 | 0" and not is_foot_up(tab)
}

test "a climb that was reloaded on its way earns its stars, its record and its Watch" {
  set_time_limit(300s)
  tab = open_small_game()
  var climb = start_of(:first_light)
  for tenths in in_29 {
    step_both(tab, edit climb, 100 * tenths)
    if climb.steps() is 10 | 20 { reload(tab) }
  }

  wait(2s)
  expect tab.count(css(".outcome .met")) == 3
  expect listed(tab, :first_light) == "3 stars, 29 steps, 29 moves"
  reload(tab)
  expect standing(tab) == "Just Misted | 0 | 0 | 0"
}

test "a reload in a replay gives the climb that was waiting, until that's started over" {
  set_time_limit(300s)
  tab = open_small_game()
  top_first_light(tab, in_29)
  choose(tab, :downpour)
  for _ in 0..8 { tab.press("space") }
  watch_kept(tab)
  tab.type("Move", "5")
  reload(tab)
  expect standing(tab) == "Downpour | 0 | 8 | 0" and tab.count(css(".replay")) == 0

  tab.click("Start over")
  expect text_of(tab, "dialog p") == "You’ll lose this climb of 8 steps."
  reload(tab)
  expect standing(tab) == "Downpour | 0 | 8 | 0" and tab.count(css("dialog")) == 0
  tab.click("Start over")
  tab.click("Start again")
  reload(tab)
  expect standing(tab) == "Just Misted | 0 | 0 | 0"
}

test "a daily climb comes back on the pane of its own day" {
  set_time_limit(120s)
  first = open_on(:daily)
  stride(first, 4)
  first.close()
  wait(24h)
  tab = open_small_game()
  expect standing(tab) == "Pane of Mar 1 | 5 | 4 | 0"
  expect text_of(tab, ".tally div:nth-child(2) dd") == "4 par 58"
  choose(tab, :daily)
  expect standing(tab) == "Today’s Pane | 0 | 0 | 0"
  tab.press("space")
  expect tab.stored(:local, "unfinished")?.contains("2027-03-02") == true
}
