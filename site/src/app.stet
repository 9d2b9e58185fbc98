import widgets/tooltips
import ./panels/order_book { OrderBook }
import ./panels/top_bar { TopBar }
import ./scene/scene { Scene }
import ./state/clock

view Page() {
  <div class="console dark" class.is-running={clock.is_running}>
    <TopBar/>
    <main>
      <section class="floor"><Scene/></section>
      <OrderBook/>
    </main>
    <tooltips.Tooltips/>
  </div>
}
