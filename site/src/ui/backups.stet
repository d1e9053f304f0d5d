// A season as a file, to keep safe or to hand to next year's secretary.
import browser
import json
import uploads
import widgets/dialog
import ../season { Season }
import ./planner
import ./selection

var is_open = false

pub fn download() {
  name = "{planner.league.name} {planner.league.years()}.json"
  Files.download(File([json.encode(planner.season)], name))
}

pub fn open() { @is_open = true }

pub view BackupDialog() {
  if @is_open {
    <dialog.Dialog aria-label="Open a backup" on.close={@is_open = false}>
      <BackupForm/>
    </dialog.Dialog>
  }
}

view BackupForm() {
  var is_unreadable = false

  action restore(file: File) {
    skip if running

    text = await Files.read_text(file)
    found = json.try_decode<Season>(text else "")
    @is_unreadable = found is none
    if found is some(season) and await planner.replace_season(season) {
      selection.reset()
      @is_open = false
    }
  }

  <form on.submit={@is_open = false}>
    <h2>"Open a backup"</h2>
    <uploads.DropZone class="empty" on.files={for file in value { restore(file) }}>
      <p>"Drop a backup here, or"</p>
      <uploads.FileButton accept=".json" on.files={for file in value { restore(file) }}>
        "Choose a file"
      </uploads.FileButton>
    </uploads.DropZone>
    if @is_unreadable {
      <p class="alert danger" role="alert">
        "That file isn't a season, or it breaks the league's rules."
      </p>
    }
    <footer><button>"Cancel"</button></footer>
  </form>
}
