import browser
import extra/zoomable { Zoomable }
import widgets/dialog
import widgets/toasts
import widgets/tooltips
import ./panels/alerts { Alerts }
import ./panels/caption { Caption }
import ./panels/guide { Guide }
import ./panels/job_card { JobCard }
import ./panels/order_book { OrderBook }
import ./panels/order_form { OrderForm }
import ./panels/proposal
import ./panels/top_bar { TopBar }
import ./panels/way_out
import ./scene/grip
import ./scene/scene { Scene }
import ./state/clock
import ./state/findings { Findings }
import ./state/foreman
import ./state/history
import ./state/keys
import ./state/ordering
import ./state/placing
import ./state/presses
import ./state/saves
import ./state/session

// session.advance and session.decide only take a shop that follows from lifts that were allowed.
// session.revise_book only takes one in which no tank has moved.
claim never uses session.keep except [session.advance, session.decide, session.revise_book]

// The only other ways to change the shop are Undo, Redo, Start over and another tab's save.
claim never uses session.jump_to except [history.go_to, saves.follow_other_tab]

claim never uses history.go_to except [
  history.undo_decision,
  history.redo_decision,
  history.start_over,
]

// Undo can only bring back a shop that the foreman really had.
claim never uses history.record except [session.keep_decision]

// Nothing else saves the shop, and it's never saved without a look for another tab's save.
claim never uses saves.write except [session.keep, history.go_to]
claim before saves.write(_, _) { saves.may_write returned true or saves.catch_up called }

// Only the clock makes lifts that come with no warning, and it proves that the driver chose them.
claim never uses session.advance except [clock.pass_hour]

// Every other lift is made from a card that draws its warning, or is proved to shut nobody in.
claim never uses session.decide except [foreman.decide]
claim never uses foreman.decide except [foreman.adjust, foreman.make_moves, foreman.place]
claim never uses foreman.make_moves except [way_out.Moves]
claim never uses foreman.place except [placing.confirm, way_out.ShipButton]
claim never uses placing.confirm except [proposal.Proposal, placing.confirm_if_harmless]

// An order is only taken from its quote, and one that does harm only by the button that says so.
claim never uses session.revise_book except [foreman.take_order, foreman.cancel_order]
claim never uses foreman.take_order except [ordering.accept]
claim never uses ordering.accept except [ordering.accept_anyway, ordering.accept_if_harmless]
claim never uses ordering.accept_anyway except [order_form.AcceptAnyway]

with Findings = findings.AsFound {}

view Page() {
  <div class="console dark" class.is-running={clock.is_running} on.keydown={keys.press(event)}>
    <TopBar/>
    if saves.is_unreadable {
      <p class="notice is-warning unread" role="alert">
        "The shop that was saved in this browser can't be opened. The one that you see will replace it as soon as you go on."
      </p>
    }
    <main>
      <section class="floor">
        <Zoomable label="Floor plan" most={4.0}><Scene/></Zoomable>
        <Caption/>
      </section>
      <aside class="stack" on.mount={presses.guard(element)}>
        <JobCard id={session.selected}/>
        <Alerts/>
        <Guide/>
      </aside>
      <OrderBook/>
    </main>
    if ordering.is_open { <OrderForm/> }
    <dialog.ConfirmDialog/>
    <toasts.ToastList/>
    <tooltips.Tooltips/>
  </div>
}
