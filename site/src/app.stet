import extra/zoomable { Zoomable }
import widgets/dialog
import widgets/toasts
import widgets/tooltips
import ./panels/alerts { Alerts }
import ./panels/caption { Caption }
import ./panels/guide { Guide }
import ./panels/job_card { JobCard }
import ./panels/order_book { OrderBook }
import ./panels/top_bar { TopBar }
import ./scene/scene { Scene }
import ./state/clock
import ./state/keys
import ./state/session

view Page() {
  <div class="console dark" class.is-running={clock.is_running} on.keydown={keys.press(event)}>
    <TopBar/>
    <main>
      <section class="floor">
        <Zoomable label="Floor plan" most={4.0}><Scene/></Zoomable>
        <Caption/>
      </section>
      <aside class="stack">
        <JobCard id={session.selected}/>
        <Alerts/>
        <Guide/>
      </aside>
      <OrderBook/>
    </main>
    <dialog.ConfirmDialog/>
    <toasts.ToastList/>
    <tooltips.Tooltips/>
  </div>
}
