import ./helpers { id_of, small_league }

test "a team's bye is on its card, unless it replays a match that night" {
  var league = small_league()
  league.teams.truncate(3)
  var season = Season(league, [])
  expect card(season, 0).map(it => it.side) == [:bye, :home, :away, :away, :home, :bye]

  season.postpone(id_of(season, "CB"))
  season.postpone(id_of(season, "AC"))
  season.book(id_of(season, "AC"), season.round_nights[5])
  expect card(season, 0).map(it => it.side) == [:bye, :home, :away, :away, :home]
}
