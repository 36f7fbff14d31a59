// These are the first few of the farms that slow/uncrossed_farms.sh runs.
test "with two feeders to spare, farms of every shape are full, at about the same cost" {
  set_time_limit(60s)
  tally = tally_of(each(Kind.all), turbines: 80, spare_feeders: 2, farms: 4)
  expect tally.full == 4
  expect 100 * tally.cost <= 105 * tally.plain_cost
}
