import test_tabs
import ./helpers { in_29, open_game, steps, text_of, top_first_light }

with test_tabs

test "records that can't be read are like none at all" {
  tab = open_game(frame_rate: 4, records: `{"bests":{"first_light":{"stars":9,"steps":-1}}}`)
  expect text_of(tab, ".panel h2") == "First Light"
}

test "unreadable records are put aside at the next save, and not before" {
  set_time_limit(120s)
  unreadable = `{"bests":{"sandbars":{"stars":9,"steps":61}}}`
  tab = open_game(on: :small, records: unreadable)
  expect tab.stored(:local, "records.unread") is none
  top_first_light(tab, in_29)
  expect tab.stored(:local, "records") == `{"bests":{"first_light":{"stars":3,"steps":29}}}`
  expect tab.stored(:local, "records.unread") == unreadable
}
