import test_tabs
import ./helpers { in_29, open_game, top_first_light }

with test_tabs

test "unreadable records are put aside at the next save, and not before" {
  set_time_limit(120s)
  unreadable = `{"bests":{"sandbars":{"stars":9,"steps":61}}}`
  tab = open_game(on: :small, records: unreadable)
  expect tab.stored(:local, "records.unread") is none
  top_first_light(tab, in_29)
  expect tab.stored(:local, "records") == `{"bests":{"first_light":{"stars":3,"steps":29}}}`
  expect tab.stored(:local, "records.unread") == unreadable
}
