// The date, the weather and the money, in the page's top corner.
import ./status { Status }
import ./toolbar { dollars }

pub view Dashboard(status: Status) {
  <section class="dashboard panel">
    <h1>"A Road on Permafrost"</h1>
    <dl>
      <div class="date"><dt>"Year {status.year}"</dt><dd>{status.month.title}</dd></div>
      <div class="air"><dt>"Air"</dt><dd>"{status.celsius} °C"</dd></div>
      <div class="funds"><dt>"Funds"</dt><dd>{dollars(status.funds)}</dd></div>
    </dl>
  </section>
}
