// The date, the weather, the money and the bus's record, in the page's top corner.
import ./bus { Ride }
import ./status { Status }
import ./wording { dollars, ride_label }

// Only this many of the latest summers get a mark.
const most_marks = 20

pub view Dashboard(status: Status) {
  <section class="dashboard panel">
    <h1>"A Road on Permafrost"</h1>
    <dl>
      <div class="date"><dt>"Year {status.year}"</dt><dd>{status.month.title}</dd></div>
      <div class="air"><dt>"Air"</dt><dd>"{status.celsius} °C"</dd></div>
      <div class="funds"><dt>"Funds"</dt><dd>{dollars(status.funds)}</dd></div>
    </dl>
    <Record rides={status.rides} crossings={status.crossings}/>
  </section>
}

view Record(rides: [Ride], crossings: Int) {
  <p class="record">
    if rides.is_empty() {
      "Keep the road level for the summer bus."
    } else {
      "The bus got through in {crossings} of {rides.size.with_noun("summer", "summers")}."
    }
  </p>
  <ol class="marks">
    for summer in max(rides.size - most_marks, 0)..rides.size {
      <li
        class="mark-{rides[summer].name}"
        aria-label="Year {summer + 1}: {ride_label(rides[summer])}"
      ></li>
    }
  </ol>
}
