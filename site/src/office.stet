// The road office, where gravel is ordered and the books are kept.
import icons { Icon }
import widgets/dialog
import ./books { first_funds }
import ./books_table { BooksTable }
import ./requests
import ./session
import ./status { Status }
import ./wording { dollars }
import ./work_orders { DepthCm, call_out_price, deepest_order_cm }

const first_depth_cm = 10

var depth_cm: DepthCm = first_depth_cm
var is_every_june = false
pub live june_order: DepthCm? = if @is_every_june { @depth_cm } else { none }

pub fn reset() {
  (@depth_cm, @is_every_june) = (first_depth_cm, false)
  requests.drop_fills()
}

fn nudge_depth(by_cm: Int) { @depth_cm = DepthCm.of(@depth_cm + by_cm) else return }

fn fill_now() {
  requests.send(:fill_now(@depth_cm))

  // The button is about to be disabled. If the focus were lost with it, keys would reach the road.
  Window.focus("depth")
}

pub view Office(status: Status) {
  <dialog.Dialog class="office" aria-label="Road office" on.close={session.show_office(false)}>
    <header>
      <h2>"Road office"</h2>
      <button on.click={session.show_office(false)}>"Back to the road"</button>
    </header>
    <WorkOrder sags_mm={status.sags_mm} funds={status.funds}/>
    <h3>"The books"</h3>
    <p class="muted">"Year 1 opened with {dollars(first_funds)}. Fares include sightseers."</p>
    <BooksTable books={status.books}/>
  </dialog.Dialog>
}

view WorkOrder(sags_mm: [Int], funds: Int) {
  live quote = work_orders.quote(sags_mm, @depth_cm, funds)

  <section class="order">
    <h3>"Fill the whole road to " <span class="order-depth">"{@depth_cm} cm"</span></h3>
    <div class="order-slider">
      <button class="icon" aria-label="1 cm less" on.click={nudge_depth(-1)}>
        <Icon name={icons.minus}/>
      </button>
      <input
        id="depth"
        type="range"
        min="0"
        max={deepest_order_cm}
        aria-label="Depth"
        aria-valuetext="{@depth_cm} cm"
        autofocus
        value={edit @depth_cm}
      />
      <button class="icon" aria-label="1 cm more" on.click={nudge_depth(1)}>
        <Icon name={icons.plus}/>
      </button>
    </div>
    <p class="order-funds muted">"You have {dollars(funds)}."</p>
    <div class="quote" role="status">
      if @quote.price == 0 {
        <p><strong>"Nothing to fill."</strong></p>
      } else {
        <p>
          <strong>{dollars(@quote.price)}</strong>" with the {dollars(call_out_price)} call-out"
        </p>
        match @quote.fill {
          none => <p class="shortfall">"There isn't enough money."</p>
          some(fill) => if fill.depth_cm != @depth_cm {
            <p class="shortfall">
              "The money reaches {fill.depth_cm} cm, for {dollars(fill.price)}."
            </p>
          }
        }
      }
    </div>
    <div class="row">
      <button class="primary" disabled={@quote.fill is none} on.click={fill_now()}>
        "Fill now"
      </button>
      <label>
        <input type="checkbox" role="switch" checked={edit @is_every_june}/>"Every June"
      </label>
    </div>
  </section>
}
