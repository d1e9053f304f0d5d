// The dialog for moving a team to another pub, or for changing a move.
import time
import unicode
import ../calendar { Night, date_of }
import ../changes { Change }
import ../league { Pub, PubId, Room, Team, TeamId, max_room }
import ../moves { Host, Move, Terms }
import ../words
import ./forms { ChangeDialog, Editing, Request }
import ./planner

// With no venue, the move is to a new pub, which has this name and room.
data Fields {
  team: TeamId,
  venue: PubId?,
  name: Text = "",
  room: Room = 1,
  first: time.Date?,
  last: time.Date?,
  is_for_good: Bool = false,
}

var editing: Editing<Fields>? = none

// The form starts with as much of these nights as is still to come.
pub fn open_new(team: TeamId, from: Night, to: Night) {
  first = max(from, planner.today).clamp(planner.league.first_night, planner.league.last_night)
  last = max(to, first)
  start = Fields { team, venue: other_pub(team), first: date_of(first), last: date_of(last) }
  @editing = Editing { index: none, start }
}

pub fn open_listed(index: Size) {
  Move { team, venue, from, to } = planner.season.moves[index]
  last = date_of(to else from)
  start = Fields { team, venue, first: date_of(from), last, is_for_good: to is none }
  @editing = Editing { index, start }
}

fn other_pub(team: TeamId) -> PubId? {
  if planner.league.pubs.size == 1 { return none }
  if planner.league.teams[team].venue == 0 { 1 } else { 0 }
}

// The season refuses a move that makes no sense, so the form has no checks of its own.
fn Fields.request(self, index: Size?) -> Request {
  terms = @terms() else return :blank
  :ready(if index is some(at) { :replace_move(at, terms) } else { :add_move(@team, terms) })
}

fn Fields.terms(self) -> Terms? {
  host: Host = if @venue is some(id) {
    :listed(id)
  } else {
    :new(Pub { name: unicode.trim(@name), room: @room })
  }

  from = try @first?.day_number()
  if @is_for_good { return Terms { host, from, to: none } }
  Terms { host, from, to: try @last?.day_number() }
}

pub view MoveDialog() {
  if @editing is some(it) { <MoveForm index={it.index} start={it.start}/> }
}

// Unlike a closure, a move names a team, so the teams are part of its form's basis.
view MoveForm(index: Size?, start: Fields) {
  var fields = start
  live listed: Move? = if index is some(at) { planner.season.moves.get(at) } else { none }

  <ChangeDialog
    label="Team's move"
    title={if index is none { "Move a team" } else { "Change this move" }}
    basis={(@listed, planner.league.pubs, planner.league.teams)}
    has_typing={@fields != start}
    request={@fields.request(index)}
    removal={index.map(at => Change.remove_move(at))}
    on.close={@editing = none}
  >
    <MoveFields fields={edit @fields} is_listed={index is not none}/>
  </ChangeDialog>
}

view MoveFields(edit fields: Fields, is_listed: Bool) {
  <div class="pair">
    <label>
      "Team"
      <select disabled={is_listed} value={edit @fields.team}>
        for id, it in planner.league.teams key id { <option value="{id}">{it.name}</option> }
      </select>
    </label>
    <label>
      "Pub"
      <select value={edit @fields.venue}>
        for id, it in planner.league.pubs key id { <option value="{id}">{it.name}</option> }
        <option value="">"A new pub…"</option>
      </select>
    </label>
  </div>
  if @fields.venue is none {
    <div class="pair">
      <label>"New pub's name" <input value={edit @fields.name}/></label>
      <label>
        "Room for"
        <select value={edit @fields.room}>
          for room in 1..=max_room { <option value="{room}">{words.matches(room)}</option> }
        </select>
      </label>
    </div>
  }
  <div class="pair">
    <label>"First night" <input type="date" required value={edit @fields.first}/></label>
    <label>
      "Last night"
      <input type="date" required disabled={@fields.is_for_good} value={edit @fields.last}/>
    </label>
  </div>
  <label><input type="checkbox" checked={edit @fields.is_for_good}/>"For good"</label>
}
