// The fields of the league's form.
import icons { Icon }
import ../calendar { Weekday, weekday_of }
import ../drafts { Draft, PubDraft, TeamDraft }
import ../league { max_room }
import ../words

// Once `is_locked`, whatever would need a new draw can't be changed.
pub view LeagueFields(edit draft: Draft, is_locked: Bool) {
  <label>"League name" <input value={edit @draft.name}/></label>
  <div class="pair">
    <label>"First night" <input type="date" disabled={is_locked} value={edit @draft.first}/></label>
    <label>"Last night" <input type="date" value={edit @draft.last}/></label>
    <label>
      "Flag runs of"
      <select value={edit @draft.long_run}>
        for length in 2..=6 { <option value="{length}">"{length} away or more"</option> }
      </select>
    </label>
  </div>
  <SpareDays
    days={edit @draft.spare_days}
    usual={@draft.first.map(date => weekday_of(date.day_number()))}
  />
  <div class="pubs" tabindex="-1">
    <div class="pub-row headings" aria-hidden="true">
      <b>"Pub"</b><b>"Room for"</b><b>"Teams"</b>
    </div>
    for index in 0..@draft.pubs.size {
      <PubFields
        inn={edit @draft.pubs[index]}
        number={index + 1}
        league_size={@draft.pubs.sum(it => it.teams.size)}
        is_locked={is_locked}
        on.remove={_ = @draft.pubs.remove(index)}
      />
    }
  </div>
  if is_locked {
    <p class="muted">
      "Matches have been played, so the teams are settled until next season. "
      "To send one to another pub, use Move a team, under the board."
    </p>
  } else {
    <div>
      <button type="button" on.click={@draft.pubs.push(PubDraft {})}>
        <Icon name={icons.plus}/>"Add a pub"
      </button>
    </div>
  }
}

view SpareDays(edit days: List<Weekday>, usual: Weekday?) {
  <fieldset>
    <legend>
      if usual is some(day) { "Rounds are on {day.title}s. " }
      "Replays can be on"
    </legend>
    <div class="row">
      for day in Weekday.all {
        <label>
          <input
            type="checkbox"
            checked={day == usual or @days.has(day)}
            disabled={day == usual}
            on.change={if checked { @days.push(day) } else { @days.retain(other => other != day) }}
          />
          {day.short}
        </label>
      }
    </div>
  </fieldset>
}

// A pub goes when its last team does.
view PubFields(edit inn: PubDraft, number: Int, league_size: Int, is_locked: Bool, on.remove) {
  fn remove(team: Size) {
    if @inn.teams.size == 1 { on.remove() } else { _ = @inn.teams.remove(team) }
    Window.focus("remove-{number}-{team}")
  }

  <div class="pub-row">
    <input aria-label="Pub {number}" placeholder="Pub's name" value={edit @inn.name}/>
    <select aria-label="Room at pub {number}" value={edit @inn.room}>
      for room in 1..=max_room { <option value="{room}">{words.matches(room)}</option> }
    </select>
    <div class="teams">
      for team in 0..@inn.teams.size {
        <div>
          <input
            aria-label="Team {team + 1} at pub {number}"
            placeholder={if @inn.name.is_blank() { "Team's name" } else { @inn.usual_name(team) }}
            value={edit @inn.teams[team].name}
          />
          if not is_locked {
            // This is a new button once any team has gone, so a double click can't remove two.
            <button
              key={league_size}
              type="button"
              id="remove-{number}-{team}"
              class="ghost icon"
              aria-label="Remove team {team + 1} at pub {number}"
              on.click={remove(team)}
            >
              <Icon name={icons.x}/>
            </button>
          }
        </div>
      }
    </div>
    if not is_locked {
      <button
        type="button"
        class="ghost"
        aria-label="Add a team at pub {number}"
        on.click={@inn.teams.push(TeamDraft {})}
      >
        <Icon name={icons.plus}/>"Team"
      </button>
    }
    if @inn.teams.size > 2 * @inn.room {
      <small class="warning">
        "That's too many teams to take turns, so some home matches will start in the tray."
      </small>
    }
  </div>
}
