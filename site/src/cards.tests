import ./helpers { after, id_of, march, small_league, the }
import ./histories { History, pub_of }

test "a team's bye is on its card, unless it replays a match that night" {
  var league = small_league()
  league.teams.truncate(3)
  var season = Season(league, [])
  expect card(season, 0).map(it => it.side) == [:bye, :home, :away, :away, :home, :bye]

  season.postpone(id_of(season, "CB"))
  season.postpone(id_of(season, "AC"))
  season.book(id_of(season, "AC"), season.round_nights[5])
  expect card(season, 0).map(it => it.side) == [:bye, :home, :away, :away, :home]
}

test "each match is on both teams' cards once, with the same night and pub" (history: History) {
  season = history.last_season()
  teams = season.league.teams
  printed = List.filled_by(teams.size, team => card(season, team))
  for it in season.fixtures {
    venue = if it.state == :played { it.venue } else { pub_of(season, it.home, it.night) }
    for (team, other, side) in [(it.home, it.away, Side.home), (it.away, it.home, Side.away)] {
      found = printed[team].filter(row => row.side == side and row.against == teams[other].name)
      expect found.size == 1
      expect found[0].night == if it.state is :booked | :played { some(it.night) } else { none }
      expect found[0].venue == season.league.pubs[venue].name
      expect found[0].is_played == (it.state == :played)
    }
  }

  for rows in printed {
    nights = rows.filter_map(row => row.night)
    expect rows.count(row => row.side != :bye) == 2 * (teams.size - 1)
    expect nights == nights.sorted() and Set.of(nights).size == nights.size
  }
}

test "a match that was played as drawn isn't starred when the rest of its round moves" {
  season = after([:mark_played([the("AD")]), :move_round(0, march(4))])
  expect card(season, 0)[0] is Line { is_played: true, is_rearranged: false, .. }
}
