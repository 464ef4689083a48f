import test_tabs
import ./helpers {
  choose, climb_carefully, dawdling, in_28, in_29, in_35, listed, moves_of, open_game, start_of,
  steps, top_first_light,
}

with test_tabs

fn text_for(holds: [Int]) -> Text { json.encode(BestClimb { moves: moves_of(holds) }) }

test "the best climb has the most stars and then the fewest steps, and on a tie is the older" {
  set_time_limit(400s)
  tab = open_game(on: :small)
  expect listed(tab, :first_light) == "0 stars, , no moves"
  for holds in [dawdling(in_29), in_35, dawdling(in_29, after: 4)] {
    top_first_light(tab, holds)
    tab.click("Climb again")
    expect tab.stored(:local, "climb/first_light") == text_for(dawdling(in_29))
  }

  expect listed(tab, :first_light) == "2 stars, 35 steps, 41 moves"
  top_first_light(tab, dawdling(in_28))
  tab.reload()
  expect listed(tab, :first_light) == "2 stars, 35 steps, 40 moves"
}

test "an old record gets Watch from the next climb, and damage to one climb hides nothing else" {
  set_time_limit(400s)
  tab = open_game(on: :small, records: `{"bests":{"first_light":{"stars":3,"steps":28}}}`)
  expect listed(tab, :first_light) == "3 stars, 28 steps, no moves"
  choose(tab, :first_light)
  top_first_light(tab, dawdling(in_29))
  expect listed(tab, :first_light) == "3 stars, 28 steps, 41 moves"
  choose(tab, :misted)
  steps = climb_carefully(tab, start_of(:misted), frame_ms: 100).steps()

  whole = text_for(dawdling(in_29))
  cut_short = text_for(dawdling(in_29)[..40])
  for damaged in [whole[..20], whole.replace("[0,", "[200,"), "null", cut_short] {
    tab.store(:local, "climb/first_light", damaged)
    tab.reload()
    expect listed(tab, :first_light) == "3 stars, 28 steps, no moves"
    expect listed(tab, :misted) == "3 stars, {steps} steps, {steps} moves"
  }
}

test "a climb is weighed against the best climb as it is by the end, whoever saved that" {
  set_time_limit(300s)
  (other, expected) = each((text_for(in_28), text_for(in_28)), ("\{", text_for(in_29)))
  tab = open_game(on: :small)
  tab.store(:local, "climb/first_light", other, is_heard: false)
  for day in ["2027-02-28", "2027-03-01", "2027-03-02"] {
    tab.store(:local, "climb/daily {day}", `{"moves":[1]}`)
  }

  tab.store(:local, "notes of 2027-02-28", "Not the game's.")
  top_first_light(tab, in_29)
  expect tab.stored(:local, "notes of 2027-02-28") is not none
  expect tab.stored(:local, "climb/first_light") == expected
  expect tab.stored_keys(:local).filter(key => key.contains("daily"))
    == ["climb/daily 2027-03-01", "climb/daily 2027-03-02"]
}
