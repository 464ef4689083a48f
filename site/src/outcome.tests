import json
import test_tabs { BrowserTab, becomes_true, css, wait }
import ./helpers { climb_carefully, fall, open_game, scouted_moves, start_of, steps, text_of }
import ./rules/moves { after_moves }
import ./rules/panes { Pane }
import ./screens { go_to }

with test_tabs

// Takes the scout's climb up again before its last step, takes that, and waits for the result.
fn finish(tab: BrowserTab, pane: Pane) {
  var moves = scouted_moves(start_of(pane))
  _ = moves.pop()
  tab.store(
    :local,
    "unfinished",
    "\{\"pane\":\"{pane.name}\",\"moves\":{json.encode(moves)},"
      + `"day":"2027-03-01","is_lifted":false,"is_practice":false}`,
  )
  tab.reload()
  wait(200ms)
  _ = climb_carefully(tab, after_moves(start_of(pane), moves), frame_ms: 100)
  wait(3s)
  expect text_of(tab, ".panel h2, .outcome h2") == "{pane.title} | The moth is yours"
}

test "the last fixed pane leads on to today's, which has no next" {
  set_time_limit(120s)
  tab = open_game(on: :small)
  finish(tab, :long_way_up)
  expect text_of(tab, ".outcome button") == "Next pane | Climb again | Replay | Save picture"
  tab.click("Next pane")
  expect text_of(tab, ".panel h2") == "Today’s Pane" and steps(tab) == "0"

  finish(tab, :daily)
  expect text_of(tab, ".outcome button") == "Climb again | Replay | Save picture"
  expect tab.is_focused("Climb again")
}

test "at any result, Save picture downloads the trail and leaves the result as it was" {
  set_time_limit(200s)
  ending = each("top", "fall", "practice")
  tab = open_game(on: :small)
  match ending {
    "top" => finish(tab, :first_light)
    "fall" => fall(tab)
    else => go_to(tab, :practice_result)
  }

  result = text_of(tab, "main")
  tab.click("Save picture")
  expect becomes_true(5s, () => not tab.downloads().is_empty())
  expect tab.downloads().map(file => file.name) == ["three-feet-on-glass.png"]
  expect text_of(tab, "main") == result and tab.count(css(".outcome")) == 1
}
