// The buttons at the end of the header.
import icons { Icon }
import widgets/menus { Menu, MenuItem }
import ./backups
import ./league_form
import ./planner

pub view Toolbar() {
  <div class="row tools">
    if planner.is_sample {
      <small class="wide-only">"This is a sample league."</small>
      <button class="small brass" on.click={league_form.open(:new_league)}>
        "Set up your own"
      </button>
    }
    <button
      class="ghost icon"
      aria-label="Undo"
      data-tip="Undo"
      disabled={not planner.can_undo}
      on.click={planner.undo_change()}
    >
      <Icon name={icons.undo_2}/>
    </button>
    <button
      class="ghost icon"
      aria-label="Redo"
      data-tip="Redo"
      disabled={not planner.can_redo}
      on.click={planner.redo_change()}
    >
      <Icon name={icons.redo_2}/>
    </button>
    <Menu class="ghost">
      view label() { "League" <Icon name={icons.chevron_down}/> }
      <MenuItem on.click={league_form.open(:amend)}>"Teams, pubs and dates…"</MenuItem>
      <MenuItem on.click={league_form.open(:next_season)}>"Start next season…"</MenuItem>
      <MenuItem on.click={league_form.open(:new_league)}>"Start a new league…"</MenuItem>
      <hr/>
      <MenuItem on.click={backups.download()}>"Save a backup"</MenuItem>
      <MenuItem on.click={backups.open()}>"Open a backup…"</MenuItem>
    </Menu>
  </div>
}
