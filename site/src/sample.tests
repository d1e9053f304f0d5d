import ./runs

test "whatever the date, the sample has a tray, a long run, and nothing played early" {
  today = night_of(2027, each(1..=12), 1) + each(0, 30)
  season = sample_season(today)
  expect season.tray().size >= 2 and not runs.away_runs(season).is_empty()
  expect season.fixtures.all(fixture => (fixture.state == :played) == (fixture.night < today))
}
