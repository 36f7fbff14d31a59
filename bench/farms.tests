// These are the first few of the farms that slow/uncrossed_farms.sh runs.
test "with two feeders to spare, farms of every shape are full, at about the same cost" {
  set_time_limit(60s)
  totals = compare(each(Kind.all), turbines: 80, spare_feeders: 2, farms: 4)
  expect totals.uncrossed.full == 4
  expect 100 * totals.cost <= 105 * totals.plain_cost
}
