import widgets/toasts
import widgets/tooltips

import ./commands
import ./views/cautions { Cautions }
import ./views/forecast { Forecast }
import ./views/heights { HeightsDialog }
import ./views/inspector { Inspector }
import ./views/landscape { Legend }
import ./views/leaks { WaysIn }
import ./views/map { TownMap }
import ./views/masthead { Masthead }
import ./views/outlook { Outlook }
import ./views/profile { Profile }
import ./views/settling
import ./views/stretches { Stretches }
import ./views/suggestion { Suggest }
import ./views/summary { Summary }
import ./views/supplies { SupplyFields }
import ./views/toolbar { Toolbar }
import ./views/town { Drains, KeyBuildings }

view Page() {
  var is_entering_heights = false

  <settling.Frame class="app" on.keydown={commands.press(event)}>
    <Masthead/>
    <main class="desk">
      <section class="card board" aria-label="Plan">
        <Toolbar/>
        <TownMap/>
        <Inspector on.enter_heights={@is_entering_heights = true}/>
        <Legend/>
      </section>
      <div class="report">
        <Summary/>
        <Suggest/>
        <Forecast/>
        <Cautions/>
        <WaysIn/>
        <KeyBuildings/>
        <Drains/>
        <SupplyFields/>
      </div>
      <div class="details">
        <Stretches/>
        <div class="charts"><Profile/><Outlook/></div>
      </div>
    </main>
    if @is_entering_heights { <HeightsDialog on.close={@is_entering_heights = false}/> }
    <toasts.ToastList/>
    <tooltips.Tooltips/>
  </settling.Frame>
}
