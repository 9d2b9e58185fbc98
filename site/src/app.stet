import ./panels/top_bar { TopBar }
import ./scene/scene { Scene }
import ./state/clock

view Page() {
  <div class="console dark" class.is-running={clock.is_running}>
    <TopBar/>
    <main><Scene/></main>
  </div>
}
