import widgets/dialog
import widgets/shortcuts { Command }
import widgets/tabs
import widgets/toasts
import widgets/tooltips
import ./ui/backups { BackupDialog }
import ./ui/board { Board }
import ./ui/closure_form { ClosureDialog }
import ./ui/dragging
import ./ui/fixture_cards { FixtureCards }
import ./ui/league_form { LeagueDialog }
import ./ui/match_list { MatchList }
import ./ui/move_form { MoveDialog }
import ./ui/notices { Closures, Flags, Moves }
import ./ui/planner
import ./ui/round_panel { RoundPanel }
import ./ui/toolbar { Toolbar }
import ./ui/tray { Tray }

table Screen | title: Str {
  board      | "Board"
  matches    | "All matches"
  cards      | "Fixture cards"
}

type Shortcut = undo | redo

const commands = [
  Command { id: Shortcut.undo, label: "Undo", keys: "mod+z" },
  Command { id: Shortcut.redo, label: "Redo", keys: "mod+shift+z" },
  Command { id: Shortcut.redo, label: "Redo", keys: "mod+y" },
]

view Page() {
  var screen = Screen.board
  var listener = shortcuts.Listener()

  fn press(key: KeyEvent) {
    if key.key == "Escape" { dragging.cancel() }
    shortcut = @listener.press(key, commands) else return
    match shortcut {
      :undo => planner.undo_change()
      :redo => planner.redo_change()
    }
  }

  <div class="app" on.keydown={press(event)}>
    <header class="sign dark">
      <hgroup>
        <h1>{planner.league.name}</h1>
        <p>"Fixture calendar, {planner.league.years()}"</p>
      </hgroup>
      <tabs.Tabs
        id="screens"
        aria-label="Screens"
        items={Screen.all}
        selected={@screen}
        on.select={@screen = value}
      >
        view label(item) { {item.title} }
      </tabs.Tabs>
      <Toolbar/>
    </header>
    <main>
      if planner.is_unreadable {
        <p class="alert warning">
          "Your saved season couldn't be read. If you have a backup, open it from the League menu."
        </p>
      }
      <tabs.Panel id="screens">
        match @screen {
          :board => <Planning/>
          :matches => <MatchList/>
          :cards => <FixtureCards key={planner.league.teams.size}/>
        }
      </tabs.Panel>
    </main>
    <ClosureDialog/>
    <MoveDialog/>
    <LeagueDialog/>
    <BackupDialog/>
    <dialog.ConfirmDialog/>
    <toasts.ToastList/>
    <tooltips.Tooltips/>
  </div>
}

view Planning() {
  <Board/>
  <div class="panels">
    <RoundPanel/>
    <Tray/>
    <div class="stack"><Flags/><Closures/><Moves/></div>
  </div>
}
