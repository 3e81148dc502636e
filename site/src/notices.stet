// Tells the player the world's news.
import widgets/toasts
import ./wording { dollars }
import ./world { News, summers_to_last, tusk_fares }

pub fn announce(news: News) {
  match news {
    :trip(:smooth, fares) =>
      toasts.show("A smooth ride. Fares bring in {dollars(fares)}.", kind: :success)
    :trip(:bumpy, fares) => toasts.show("A bumpy ride. Fares bring in only {dollars(fares)}.")
    :trip(:turned_back, _) => toasts.show("The bus turned back, so there are no fares this year.")
    :anniversary(crossings) => toasts.show(
      "The road has seen {summers_to_last} summers, and the bus got through in {crossings} of them.",
      duration: 0s,
    )
    :june_filled(fill) =>
      toasts.show("The crew filled the road to {fill.depth_cm} cm for {dollars(fill.price)}.")
    :june_unpaid => toasts.show("There wasn't enough money for June's gravel.", kind: :warning)
    :undone(refund) => toasts.show("Undone. You got back {dollars(refund)}.")
    :tusk_found => toasts.show(
      "The thaw has brought up a mammoth tusk. Sightseers will pay {dollars(tusk_fares)} more a summer."
    )
  }
}

// widgets/toasts has no call that takes a plain toast back, so this presses each one's ×.
pub fn dismiss_all() {
  buttons = ".toast button"
  for index in reverse 0..Window.find(buttons, "").size { Window.click_match(buttons, index) }
}
