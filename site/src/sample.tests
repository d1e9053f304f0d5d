test "whatever the date, the sample has matches in its tray and none played ahead of time" {
  today = night_of(2027, each(1..=12), 1) + each(0, 30)
  season = sample_season(today)
  expect season.tray().size >= 2
  expect season.fixtures.all(fixture => (fixture.state == :played) == (fixture.night < today))
}
