import ./chart { Chart }
import ./hunt
import ./samples { calm_maze }

test "calm water has the same land, lighthouse, boat and dock, and no current" {
  (made, calm) = (hunt.make(58, :small), calm_maze(58))
  expect calm.is_calm() and not made.is_calm()
  expect calm.chart == Chart { ..made.chart, currents: Map() }
  expect (calm.lighthouse, calm.start, calm.dock) == (made.lighthouse, made.start, made.dock)
}

test "calm water has its own turns, and the long way need only save one" {
  // With their currents, these take 15, 15 and 14 turns. 17 is beyond the size's range.
  (seed, long, short) = each((58, 13, 17), (82, 17, 19), (0, 14, 15))
  calm = calm_maze(seed)
  expect calm.turns() == long and calm.short_way_turns() == short
}

test "there's no calm maze if the long way would tie, or be slower" {
  expect in_calm_water(hunt.make(each(25, 9), :small)) is none
}
