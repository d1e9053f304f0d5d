import ./calendar { night_of }
import ./changes { apply }
import ./fixtures { Fixture }
import ./helpers { after, crown, fleece, small_league, small_season, the }
import ./histories { History, Pick }
import ./season { Refusal }
import ./words

fn mistake(spoil: fn(edit Draft)) -> Text {
  var draft = of(small_league())
  spoil(edit draft)
  _ = draft.change(small_season()) catch Mistake(found) { return found.message }
  ""
}

expect of(small_league()).change(small_season()) == :amend(small_league())

expect mistake(it => it.name = " ") == "The league needs a name."
expect mistake(it => it.pubs[1].name = "") == "Every pub needs a name."
expect mistake(it => it.pubs[1].name = "fleece ") == "There are two pubs called fleece."
expect mistake(it => it.pubs[1].teams[0].name = "ACES") == "There are two teams called ACES."
expect mistake(it => it.pubs.remove_range(0, 2)) == "A league has from 2 to 20 teams."

expect mistake(it => it.pubs[0].teams.grow_by(17, TeamDraft {}))
  == "A league has from 2 to 20 teams."

expect mistake(it => it.last = none) == "Give the first and last nights."
expect mistake(it => it.first = time.Date.of(27, 2, 23)) == "Check the year of the first night."
expect mistake(it => it.last = it.first) == "The last night has to come after the first."
expect mistake(it => it.last = time.Date.of(2028, 2, 24)) == "A season can't be longer than a year."

expect mistake(it => it.pubs[1].teams.push(TeamDraft {}))
  == "10 weekly rounds need the season to last until Tuesday 27 April."

test "a new season skips blank rows, names teams after their pubs, and breaks for Christmas" {
  var draft = Draft { ..blank(2027), name: "Wolds" }
  draft.pubs[1] = PubDraft { name: "Star", teams: [TeamDraft {}, TeamDraft {}] }
  draft.pubs[3].name = "Plough"
  season = draft.new_season()
  expect season.league.teams.map(it => "{it.name} {it.venue}")
    == ["Star A 0", "Star B 0", "Plough 1"]
  expect season.closures.map(it => (it.from, it.to))
    == [(night_of(2027, 12, 21), night_of(2028, 1, 3))]
}

test "after the first tick, the first night and the teams' pubs are settled" {
  season = after([:mark_played([the("AD")])])
  var draft = of(season.league)
  if each(true, false) {
    draft.first = time.Date.of(2027, 2, 16)
  } else {
    draft.pubs[fleece].teams.truncate(1)
    draft.pubs[crown].teams.push(TeamDraft { name: "Bobbins" })
  }

  expect apply(season, draft.change(season)) fails Refusal.under_way
}

test "a new team can take over a leaver's matches, if that moves nobody else" {
  var draft = of(small_league())
  draft.pubs[fleece].teams[1] = TeamDraft { name: "Ewes" }
  expect draft.change(small_season()) is :amend(_)
}

type Edit = add_team | remove_team | replace_team | add_pub

// Does what the form's buttons do. Whatever is added is called `name`.
fn make_edit(edit draft: Draft, kind: Edit, pick: Pick, name: Str) {
  if kind == :add_pub or draft.pubs.is_empty() {
    draft.pubs.push(PubDraft { name })
    return
  }

  at = pick % draft.pubs.size
  edit teams = draft.pubs[at].teams
  leaver = pick / 4 % max(teams.size, 1)
  if kind != :remove_team { teams.push(TeamDraft { name }) }
  if kind != :add_team and not teams.is_empty() { _ = teams.remove(leaver) }
  if teams.is_empty() { _ = draft.pubs.remove(at) }
}

// The matches between teams that are also in the other league, as their captains know them.
fn shared_matches(season: Season, other: League) -> List<(Text, Text, Night, Text)> {
  is_shared = season.league.teams.map(team => other.teams.any(it => it.name == team.name))
  ids = season.matches_where(it => is_shared[it.home] and is_shared[it.away])
  ids.map(id => {
    Fixture { venue, night, .. } = season.fixtures[id]
    (words.pairing(season, id), words.place(season, venue), night, words.status(season, id))
  })
}

test "whoever joins or leaves, the others keep their matches unless there's a new draw" (
  history: History,
  edits: [(Edit, Pick); 3],
) {
  // The form lists teams pub by pub.
  var in_order = history
  in_order.venues.sort()
  before = in_order.last_season()

  var draft = of(before.league)
  expect draft.change(before) == :amend(before.league)
  for number, (kind, pick) in edits {
    make_edit(edit draft, kind, pick, "New {number}")
    change = draft.change(before) catch Mistake(_) { continue }
    if change is :redraw(_, _) { continue }
    now = apply(before, change)
    expect shared_matches(now, before.league) == shared_matches(before, now.league)
  }
}
