import widgets/toasts
import widgets/tooltips

import ./commands
import ./views/forecast { Forecast }
import ./views/inspector { Inspector }
import ./views/leaks { WaysIn }
import ./views/map { TownMap }
import ./views/outlook { Outlook }
import ./views/profile { Profile }
import ./views/stretches { Stretches }
import ./views/summary { Summary, SupplyFields }
import ./views/toolbar { Toolbar }
import ./views/town { Drains, KeyBuildings }

view Page() {
  <div class="app" on.keydown={commands.press(event)}>
    <header class="top"><h1>"Sandbag Line Planner"</h1></header>
    <main class="desk">
      <section class="card board" aria-label="Plan">
        <Toolbar/>
        <TownMap/>
        <Inspector/>
      </section>
      <div class="report">
        <Summary/>
        <Forecast/>
        <WaysIn/>
        <KeyBuildings/>
        <Drains/>
        <SupplyFields/>
      </div>
      <div class="details">
        <Stretches/>
        <div class="charts"><Profile/><Outlook/></div>
      </div>
    </main>
    <toasts.ToastList/>
    <tooltips.Tooltips/>
  </div>
}
