// Explains the picture, lists the keys, and shows that the ground has settled by just what drained.
import widgets/dialog
import widgets/shortcuts
import ./commands
import ./session
import ./status { Ledger }
import ./wording { area, dollars }
import ./work_orders { call_out_price }

table Swatch | label: Str {
  thawed     | "Thawed soil"
  frozen     | "Frozen soil"
  ice        | "Ice"
  meltwater  | "Meltwater"
  foam       | "Insulation"
}

pub view Help(ledger: Ledger) {
  <dialog.Dialog class="help" aria-label="How it works" on.close={session.show_help(false)}>
    // With the focus here, a short window shows the top of the help first.
    <h2 tabindex="-1" autofocus>"How it works"</h2>
    <p>
      "Each summer thaws the ground from above. Where the thaw reaches a wedge of ice, the meltwater drains and the road drops. "
      "The hollow fills with a pond, which thaws the ground further. Snowbanks do harm too, by keeping the winter's cold out."
    </p>
    <p>
      "The bus pays best if no hollow is deeper than 20 cm, and turns back at one over 60 cm. "
      "The climate warms for thirty years. Can you keep the road open that long?"
    </p>
    <p>
      "The road office prices an order to fill the whole road to a depth that you choose, with a call-out of {dollars(call_out_price)}. "
      "It can do that now, or every June before the bus sets out. Its books show where each year's money went."
    </p>
    <ul class="legend">
      for swatch in Swatch.all { <li class="swatch-{swatch.name}">{swatch.label}</li> }
    </ul>
    <dl class="stats ledger">
      <div><dt>"Ice drained"</dt><dd>{area(ledger.drained)}</dd></div>
      <div><dt>"Ground settled"</dt><dd>{area(ledger.settled)}</dd></div>
      <div><dt>"Soil lost"</dt><dd>{area(ledger.soil_lost)}</dd></div>
    </dl>
    <p class="wide-only">
      "Without a mouse, aim with the arrow keys, and hold Space to use the tool."
    </p>
    <shortcuts.Sheet class="wide-only" commands={commands.commands}/>
    <footer>
      <button class="primary" on.click={session.show_help(false)}>"Back to the road"</button>
    </footer>
  </dialog.Dialog>
}
