// The village's work order, and for the foreman a draft of the next.
import calls
import locale
import widgets/dialog
import ../../share/names { then_and_now }
import ../../src/orders { Issued }
import ./draft_form { DraftForm }
import ./layout { Shell }
import ./order_parts { OrderLists, OrderProgress }

view OrderScreen() at "/order" in Shell {
  live current = await Server.orders.current()

  <title>"Work order"</title>
  <header>
    <hgroup><h1>"Work order"</h1><p>"What to build with the hours that the crew has."</p></hgroup>
    if @current.may_issue and @current.order is not none {
      <a class="button" href="#drafting">"Draft another"</a>
    }
  </header>
  if @current.order is some(order) {
    <IssuedOrder order={order} may_end={@current.may_issue}/>
  } else {
    <p class="alert">"There's no work order at the moment."</p>
  }
  if @current.may_issue { <DraftForm is_replacing={@current.order is not none}/> }
}

view IssuedOrder(order: Issued, may_end: Bool) {
  live decision = calls.deciding_on(order.number)

  fn end() {
    if await dialog.confirm("End this work order?", accept: "End it", is_destructive: true) {
      await Server.orders.end(@decision.seen)
    }
  }

  <div class="card stack issued">
    <div class="row">
      <hgroup>
        <h2>"The current order"</h2>
        <p>
          "Issued by {then_and_now(order.issuer, order.new_name)} on {locale.date_time(order.at)}"
        </p>
      </hgroup>
      if may_end {
        <button class="end" on.click={await end()}>"End the order"</button>
      }
    </div>
    <OrderProgress so_far={order.progress}/>
    <OrderLists listing={order.listing}/>
  </div>
}
