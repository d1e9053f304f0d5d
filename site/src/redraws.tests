// What a new draw and next season keep, whatever is done in the league's form. ui/redraws.tests
// tries the same rules on the page.
import time
import ./calendar { date_of, night_of }
import ./changes { apply }
import ./drafts { Draft, Mistake, PubDraft, TeamDraft }
import ./draw_closures { christmas_break }
import ./fixtures { Closure }
import ./helpers {
  aces, after, at_new_pub, at_pub, bobbins, crown, drovers, dyers, february, march, shut,
  small_league,
}
import ./league { League, Pub }
import ./season { Season }
import ./words

// The first three are the small league's pubs.
const names: List<Text> = ["Fleece", "Crown", "Drovers", "CROWN", " drovers ", "Star", "Plough"]

type Name = Int where 0 <= it < 7
type Row = Int where 0 <= it < 3
type Day = Int where 0 <= it < 50

// `replace` removes a row, and adds one with the same name in capitals.
type Edit = remove(Row) | blank(Row) | replace(Row) | rename(Row, Name) | add(Name)

data Shutting { venue: Row?, start: Day, length: Day }
data Story { shuttings: [Shutting; 4], edits: [Edit; 3], delay: Day }

fn Story.season(self) -> Season {
  after(@shuttings.map(it => {
    from = february(16) + it.start
    :add_closure(Closure { venue: it.venue, from, to: from + it.length, reason: "Day {it.start}" })
  }))
}

// The draft ends in October, so it has room for the rounds, and no Christmas.
fn Story.fill_in(self, take draft: Draft) -> Draft {
  draft.first = date_of(february(24) + @delay)
  draft.last = date_of(february(24) + 240)
  for number, step in @edits {
    teams: List<TeamDraft> = [TeamDraft { name: "New {number}" }]
    match step {
      :add(name) => draft.pubs.push(PubDraft { name: names[name], teams })
      _ if draft.pubs.is_empty() => {}
      :remove(row) => _ = draft.pubs.remove(row % draft.pubs.size)
      :rename(row, name) => draft.pubs[row % draft.pubs.size].name = names[name]
      :blank(row) => {
        edit it = draft.pubs[row % draft.pubs.size]
        it = PubDraft { was: it.was }
      }
      :replace(row) => {
        gone = draft.pubs.remove(row % draft.pubs.size)
        draft.pubs.push(PubDraft { name: gone.name.upper_ascii(), teams })
      }
    }
  }

  draft
}

// What each of the draft's pubs was called before, in lower case. A row that has stayed is the pub
// that it was. A new one is the pub that it's named after, unless that has stayed.
fn old_names(draft: Draft) -> List<Text?> {
  rows = draft.pubs.filter(it => not it.name.is_blank())
  stayed = rows.map(it => it.was.map(id => names[id].lower_ascii()))
  List.filled_by(rows.size, at => {
    typed = rows[at].name.trim().lower_ascii()
    if stayed[at] is none and not stayed.has(typed) { some(typed) } else { stayed[at] }
  })
}

fn expect_closures_kept(before: Season, draft: Draft, drawn: Season) {
  were = old_names(draft)
  League { first_night, last_night, .. } = drawn.league
  var wanted = List<Closure>()
  for it in before.closures {
    name = it.venue.map(id => names[id].lower_ascii())
    for fixture in drawn.fixtures {
      is_shut = (name is none or name == were[fixture.venue]) and it.from <= fixture.night <= it.to
      expect not (is_shut and fixture.state == :booked)
    }

    if it.to < first_night or last_night < it.from { continue }
    if name is none {
      wanted.push(it)
    } else if were.find(name) is some(venue) {
      wanted.push(Closure { ..it, venue })
    }
  }

  expect drawn.closures == wanted
}

test "next season has a team at the pub that it moved to for good, and no pub without a team" {
  season = after([
    :add_move(aces, at_new_pub("Star", march(1), to: march(8))),
    :add_move(aces, at_new_pub("Woolpack", march(9))),
    :add_move(bobbins, at_pub(drovers, march(1), to: small_league().last_night)),
    :add_move(dyers, at_pub(crown, march(20))),
  ])
  next = drafts.following(season).season_after(season)
  expect next.league.teams.map(it => "{it.name} {words.place(next, it.venue)}")
    == ["Bobbins Fleece", "Cobblers Crown", "Dyers Crown", "Aces Woolpack"]
  expect next.league.pubs.size == 3 and next.moves.is_empty()
}

test "a new pub is renamed and given room with no new draw, needs a name, and outlasts a draw" {
  season = after([:add_move(aces, at_new_pub("Woolpack", march(1)))])
  var draft = drafts.of(season.league)
  draft.pubs[3].name = ""
  expect draft.change(season) fails Mistake { message: "Every pub needs a name." }

  draft.pubs[3].name = "Star"
  draft.pubs[3].room = 2
  amended = apply(season, draft.change(season))
  expect amended.league.pubs[3] == Pub { name: "Star", room: 2 } and amended.moves == season.moves

  draft.first = time.Date.of(2027, 2, 16)
  drawn = apply(season, draft.change(season))
  expect drawn.league.pubs == amended.league.pubs and drawn.moves.is_empty()
}

test "closures stay with their pubs when another pub leaves" {
  season = after([
    :add_closure(shut(crown, march(1), march(2))),
    :add_closure(shut(drovers, march(3), march(4))),
  ])
  var draft = drafts.of(season.league)
  _ = draft.pubs.remove(crown)
  expect draft.change(season) is :redraw(_, kept) and kept == [shut(1, march(3), march(4))]
}

test "a new draw books no closed pub, and closes no other" (story: Story) {
  before = story.season()
  draft = story.fill_in(drafts.of(before.league))
  change = draft.change(before) catch Mistake(_) { return }
  expect_closures_kept(before, draft, apply(before, change))
}

test "next season books no closed pub, and closes no other" (story: Story, has_moved: Bool) {
  var before = story.season()

  // With the Dyers gone for good, the form leaves out the Drovers.
  if has_moved {
    before = apply(before, :add_move(dyers, at_pub(crown, march(9))))
  }

  draft = story.fill_in(drafts.following(before))
  next = draft.season_after(before) catch Mistake(_) { return }
  expect_closures_kept(before, draft, next)
}

test "a season that's cut short and then drawn again over Christmas has just one break" {
  var draft = Draft { ..drafts.of(small_league()), first: time.Date.of(2027, 10, 19) }
  draft.last = time.Date.of(2028, 3, 23)
  whole = draft.new_season()
  short = apply(whole, :amend(League { ..whole.league, last_night: night_of(2027, 12, 16) }))
  draft.pubs[crown].teams.push(TeamDraft { name: "Eagles" })
  expect draft.change(short) is :redraw(_, kept) and kept == [christmas_break(2027)]
}

test "a draw over Christmas has one break, which is the secretary's if she has changed it" {
  usual = christmas_break(2027)
  hers = each(
    usual,
    Closure { ..usual, reason: "Holidays" },
    Closure { ..usual, from: usual.from - 2, to: usual.to - 2 },
  )
  flood = shut(each(none, some(crown)), usual.from - 1, usual.to)
  league = League { ..small_league(), first_night: night_of(2027, 10, 19), last_night: usual.from }
  var before = Season(league, [hers, flood])
  before.amend(League { ..league, last_night: usual.from + each(-5, 0, 60) })

  var draft = drafts.of(before.league)
  draft.first = date_of(usual.from + each(-20, 0, 11))
  draft.last = date_of(usual.from + 90)
  drawn = if each(true, false) {
    draft.season_after(before)
  } else {
    apply(before, draft.change(before))
  }

  expect drawn.closures == [hers, flood]
}

test "no other closure takes the place of next season's Christmas break" {
  usual = christmas_break(2027)
  other = each(
    Closure { ..usual, venue: crown },
    shut(none, usual.from - 1, usual.to + 1),
    Closure { ..usual, from: usual.from - 9, to: usual.from - 1 },
  )
  before = after([:add_closure(other)])
  var draft = drafts.following(before)
  draft.first = date_of(night_of(2027, 11, 2))
  expect draft.season_after(before).closures == [other, usual]
}
