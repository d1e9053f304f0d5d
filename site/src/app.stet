import widgets/tooltips
import ./ui/board { Board }
import ./ui/planner

view Page() {
  <div class="app">
    <header class="sign dark">
      <hgroup>
        <h1>{planner.league.name}</h1>
        <p>"Fixture calendar, {planner.league.years()}"</p>
      </hgroup>
    </header>
    <main><Board/></main>
    <tooltips.Tooltips/>
  </div>
}
