// The player's own day, and what turns with it at midnight.
import json
import test_tabs { BrowserTab, css, wait }
import time { Date }
import ./helpers {
  choose, climb_carefully, open_game, scouted_moves, step_both, step_on_the_spot, steps, text_of,
}
import ./rules/best_climb { BestClimb }
import ./rules/panes { Pane }

with test_tabs

// A test's clock starts at 09:00 UTC on 1 March 2027. In these two zones, that's 22:00 on
// 28 February and 23:00 on 1 March.
const behind_utc = "Pacific/Pago_Pago"
const ahead_of_utc = "Pacific/Kiritimati"

const last_of_february = Pane.daily.course(Date.of(2027, 2, 28) else panic("not a date"))

// A hidden tab has no frames, so the hours cost nothing.
fn go_away_past_midnight(tab: BrowserTab) {
  tab.hide()
  wait(2h)
  tab.show()
  wait(200ms)
}

fn listed_daily_record(tab: BrowserTab) -> Text {
  tab.click("Panes")
  record = text_of(tab, ".panes li:last-child .best")
  tab.press("escape")
  record
}

test "the list shows the record of the player's own day, which ends at their own midnight" {
  set_time_limit(120s)
  (zone, evening, morning) = each((behind_utc, 51, 52), (ahead_of_utc, 52, 53))
  tab = open_game(on: :small, zone: zone)
  tab.store(
    :local,
    "records",
    `{"bests":{"daily 2027-02-28":{"stars":1,"steps":51},"daily 2027-03-01":{"stars":1,"steps":52},"daily 2027-03-02":{"stars":1,"steps":53}}}`,
  )
  expect listed_daily_record(tab) == "{evening} steps"
  go_away_past_midnight(tab)
  expect listed_daily_record(tab) == "{morning} steps"
}

test "after midnight, starting over keeps the pane, and choosing it again gets the new day's" {
  set_time_limit(120s)

  // The pane of 28 February has a par of 54, and that of 1 March has 58.
  tab = open_game(on: :small, zone: behind_utc, pane: :daily)
  expect text_of(tab, ".tally div:nth-child(2) dd") == "0 par 54"
  go_away_past_midnight(tab)
  tab.click("Start over")
  expect text_of(tab, ".tally div:nth-child(2) dd") == "0 par 54"
  choose(tab, :daily)
  expect text_of(tab, ".tally div:nth-child(2) dd") == "0 par 58"
}

test "a daily pane that was left open overnight isn't called today's" {
  set_time_limit(120s)
  tab = open_game(on: :small, zone: behind_utc, pane: :daily)
  expect text_of(tab, ".panel h2") == "Today’s Pane"
  go_away_past_midnight(tab)
  tab.click("Start over")
  expect text_of(tab, ".panel h2") == "Pane of Feb 28"
}

test "all that the page says of today turns at midnight, whether or not anyone is looking" {
  set_time_limit(120s)
  (pane, is_watched) = each((Pane.daily, false), (Pane.daily, true), (Pane.misted, false))
  tab = open_game(on: :small, zone: behind_utc)
  tab.store(
    :local,
    "records",
    `{"bests":{"daily 2027-02-28":{"stars":3,"steps":51},"daily 2027-03-01":{"stars":1,"steps":52}}}`,
  )
  choose(tab, pane)
  tab.click("Panes")
  tab.hide()
  wait(2h - 8s)
  if is_watched { tab.show() }
  dated = ".panel h2, .panes [aria-current] b, .panes li:last-child .best"
  expect text_of(tab, dated) == "{pane.title} | {pane.title} | 51 steps"

  wait(10s)
  if not is_watched { tab.show() }
  wait(200ms)
  expect text_of(tab, dated)
    == if pane == :daily {
      "Pane of Feb 28 | 52 steps"
    } else {
      "Just Misted | Just Misted | 52 steps"
    }

  tab.click(css(".panes button", showing: "Today’s Pane"))
  expect text_of(tab, ".panel h2, .tally div:nth-child(2) dd") == "Today’s Pane | 0 par 58"
}

test "once every fixed pane is climbed, the page opens at the pane of the player's own day" {
  set_time_limit(120s)
  bests = Pane.all[..6].map(pane => "\"{pane.name}\":" + `{"stars":1,"steps":99}`)
  tab = open_game(on: :small, zone: behind_utc, records: `{"bests":{` + bests.join(",") + "}}")
  expect text_of(tab, ".panel h2") == "Today’s Pane"
  expect text_of(tab, ".tally div:nth-child(2) dd") == "0 par 54"
}

test "a shaky daily climb that crosses midnight is saved as it went, under the day of its pane" {
  set_time_limit(300s)
  tab = open_game(on: :small, zone: behind_utc, pane: :daily)
  var climb = last_of_february.start
  while climb.slips == 0 { step_both(tab, edit climb, 1300) }
  go_away_past_midnight(tab)
  climb = climb_carefully(tab, climb, frame_ms: 100)
  wait(3s)

  expect climb.steps() == 65
  expect text_of(tab, ".tally dd") == "60 of 60 cm | 65 par 54 | {climb.slips} of 3"
  expect text_of(tab, ".outcome li")
    == "Reach the top (earned) | Never slip (missed) | 54 steps or fewer (missed)"
  expect tab.stored(:local, "records") == `{"bests":{"daily 2027-02-28":{"stars":1,"steps":65}}}`
  expect listed_daily_record(tab) == ""
  expect tab.stored_keys(:local) == ["records"]
}

test "Today's Pane offers its best climb until midnight, and a replay that's open outlasts that" {
  set_time_limit(120s)
  is_watching = each(false, true)
  tab = open_game(on: :small, zone: behind_utc)
  moves = scouted_moves(last_of_february.start)
  tab.store(:local, "climb/daily 2027-02-28", json.encode(BestClimb { moves }))
  tab.click("Panes")
  expect tab.is_visible("Watch Today’s Pane")
  if is_watching { tab.click("Watch Today’s Pane") }
  go_away_past_midnight(tab)
  expect tab.count(css(".watch")) == 0
  expect text_of(tab, ".panel h2, .replay p")
    == if is_watching { "Pane of Feb 28 | Move 0 of 48: The start." } else { "First Light" }
}

test "a long climb on yesterday's pane gives way to today's, with no question" {
  set_time_limit(120s)
  tab = open_game(on: :small, zone: behind_utc, pane: :daily)
  step_on_the_spot(tab, 8)
  choose(tab, :daily)
  expect text_of(tab, ".tally div:nth-child(2) dd") == "8 par 54"
  go_away_past_midnight(tab)
  choose(tab, :daily)
  expect text_of(tab, ".tally div:nth-child(2) dd") == "0 par 58" and tab.count(css("dialog")) == 0
}
