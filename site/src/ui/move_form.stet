// The dialog for moving a team to another pub, or for changing a move.
import router
import time
import unicode
import widgets/dialog
import ../calendar { Night, date_of }
import ../changes { Change }
import ../league { Pub, PubId, Room, Team, TeamId, max_room }
import ../moves { Host, Move, Terms }
import ../words
import ./planner

// With no venue, the move is to a new pub, which has this name and room.
data Fields {
  team: TeamId,
  venue: PubId?,
  name: Text = "",
  room: Room = 1,
  first: time.Date?,
  last: time.Date?,
  is_for_good: Bool = false,
}

// `listed` is the move that's being changed, and its index.
data Editing { listed: (Size, Move)?, start: Fields, pubs: List<Pub>, teams: List<Team> }

var editing: Editing? = none

// The form knows its move, the pubs and the teams by their places, so it goes if another tab
// changes those.
live is_stale = @editing is some(it)
  and (it.pubs != planner.league.pubs
    or it.teams != planner.league.teams
    or (it.listed is some((at, move)) and planner.season.moves.get(at) != move))

task close_when_stale {
  run while @is_stale

  close()
}

// The form starts with as much of these nights as is still to come.
pub fn open_new(team: TeamId, from: Night, to: Night) {
  first = max(from, planner.today).clamp(planner.league.first_night, planner.league.last_night)
  last = max(to, first)
  open(none, Fields { team, venue: other_pub(team), first: date_of(first), last: date_of(last) })
}

pub fn open_listed(index: Size) {
  move = planner.season.moves[index]
  Move { team, venue, from, to } = move
  last = date_of(to else from)
  open((index, move), Fields { team, venue, first: date_of(from), last, is_for_good: to is none })
}

fn other_pub(team: TeamId) -> PubId? {
  if planner.league.pubs.size == 1 { return none }
  if planner.league.teams[team].venue == 0 { 1 } else { 0 }
}

fn open(listed: (Size, Move)?, start: Fields) {
  @editing = Editing { listed, start, pubs: planner.league.pubs, teams: planner.league.teams }
}

fn close() { @editing = none }

pub view MoveDialog() {
  if @editing is some(it) and not @is_stale {
    <dialog.Dialog aria-label="Team's move" on.close={close()}>
      <MoveForm index={it.listed.map(((at, _)) => at)} start={it.start}/>
    </dialog.Dialog>
  }
}

fn Fields.terms(self) -> Terms? {
  host: Host = if @venue is some(id) {
    :listed(id)
  } else {
    :new(Pub { name: unicode.trim(@name), room: @room })
  }

  from = try @first?.day_number()
  if @is_for_good { return Terms { host, from, to: none } }
  Terms { host, from, to: try @last?.day_number() }
}

view MoveForm(index: Size?, start: Fields) {
  var fields = start
  var problem = ""

  task guard_typing {
    run while @fields != start

    await router.ask_before_leaving("Discard what you've typed?")
  }

  fn finish(change: Change) {
    planner.apply(copy planner.season, change) catch refusal {
      @problem = "{words.refusal(planner.season, refusal)}."
      return
    }

    close()
  }

  fn submit() {
    terms = @fields.terms() else return
    finish(
      if index is some(at) { :replace_move(at, terms) } else { :add_move(@fields.team, terms) }
    )
  }

  <form on.submit={submit()}>
    <h2>
      if index is none { "Move a team" } else { "Change this move" }
    </h2>
    <MoveFields fields={edit @fields} is_listed={index is not none}/>
    if not @problem.is_empty() { <p class="alert danger" role="alert">{@problem}</p> }
    <footer>
      if index is some(at) {
        <button type="button" class="ghost danger apart" on.click={finish(:remove_move(at))}>
          "Remove"
        </button>
      }
      <button type="button" on.click={close()}>"Cancel"</button>
      <button class="primary">"Save"</button>
    </footer>
  </form>
}

view MoveFields(edit fields: Fields, is_listed: Bool) {
  <div class="pair">
    <label>
      "Team"
      <select disabled={is_listed} value={edit @fields.team}>
        for id, it in planner.league.teams key id { <option value="{id}">{it.name}</option> }
      </select>
    </label>
    <label>
      "Pub"
      <select value={edit @fields.venue}>
        for id, it in planner.league.pubs key id { <option value="{id}">{it.name}</option> }
        <option value="">"A new pub…"</option>
      </select>
    </label>
  </div>
  if @fields.venue is none {
    <div class="pair">
      <label>"New pub's name" <input value={edit @fields.name}/></label>
      <label>
        "Room for"
        <select value={edit @fields.room}>
          for room in 1..=max_room { <option value="{room}">{words.matches(room)}</option> }
        </select>
      </label>
    </div>
  }
  <div class="pair">
    <label>"First night" <input type="date" required value={edit @fields.first}/></label>
    <label>
      "Last night"
      <input type="date" required disabled={@fields.is_for_good} value={edit @fields.last}/>
    </label>
  </div>
  <label><input type="checkbox" checked={edit @fields.is_for_good}/>"For good"</label>
}
