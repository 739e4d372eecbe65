import widgets/toasts
import ./views/forecast { Forecast }
import ./views/map { TownMap }

view Page() {
  <div class="app">
    <header class="top"><h1>"Sandbag Line Planner"</h1></header>
    <main class="desk">
      <div class="board"><TownMap/></div>
      <div class="report"><Forecast/></div>
    </main>
    <toasts.ToastList/>
  </div>
}
