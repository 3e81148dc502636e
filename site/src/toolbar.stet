// The tools along the bottom of the page, and a line of advice about the one in hand.
import icons { Icon }
import ./input
import ./layer
import ./session
import ./status { Status }
import ./tools { Tool }
import ./wording { dollars, look_label }
import ./works { Refusal }

table advice(tool: Tool) -> Str {
  :gravel     => "Hold over a hollow to fill it level."
  :insulation => "Drag over a wedge to keep the summer off it. Go over it again for a second layer."
  :pipe       => "Press in the ground to sink a pipe that deep. It draws heat out only in winter."
  :plow       => "Drag through a snowbank to let the winter's cold in."
}

table excuse(refusal: Refusal) -> Str {
  :no_money        => "There isn't enough money. More comes each year."
  :already_level   => "The road is already level there."
  :fully_insulated => "There's no room for more insulation there."
  :too_near_a_pipe => "That's too near another pipe."
  :no_snow         => "There's no snow there to plow."
}

// The cut face is what's seen, so gravel is priced by its area there.
fn price(tool: Tool) -> Text {
  match tool {
    :gravel => "{dollars(works.gravel_price * 1_000_000 / layer.layer_mm)} a m²"
    :insulation => "{dollars(works.board_price * 1000 / layer.layer_mm)} a meter"
    :pipe => "{dollars(works.pipe_price)} each"
    :plow => "Free"
  }
}

pub view Toolbar(status: Status) {
  <footer>
    if session.shows_heat { <HeatScale celsius={status.celsius_at_pointer}/> }
    <p
      class="advice"
      class.urgent={status.refusal is not none or status.is_bus_waiting}
      role="status"
    >
      if status.refusal is some(why) {
        {excuse(why)}
      } else if status.is_bus_waiting {
        "The bus can't get through. Fill the hollow with gravel before September."
      } else if input.tool is some(tool) {
        {advice(tool)}
      } else {
        "Drag to look around. Pinch or scroll to zoom."
      }
    </p>
    <div class="tools panel" role="group" aria-label="Tools">
      for tool in Tool.all {
        <button
          class="ghost"
          aria-label={tool.label}
          aria-pressed={input.tool == tool}
          on.click={input.choose(tool)}
        >
          match tool {
            :gravel => <Icon name={icons.shovel}/>
            :insulation => <Icon name={icons.layers}/>
            :pipe => <Icon name={icons.thermometer_snowflake}/>
            :plow => <Icon name={icons.tractor}/>
          }
          <span>{tool.label}<small>{price(tool)}</small></span>
        </button>
      }
      <button
        class="ghost"
        aria-label={look_label}
        aria-pressed={input.tool is none}
        on.click={input.choose(none)}
      >
        <Icon name={icons.hand}/><span>{look_label}</span>
      </button>
    </div>
  </footer>
}

view HeatScale(celsius: F32?) {
  <div class="heat-scale panel">
    <span>"-16 °C"</span>
    <span class="ramp"></span>
    <span>"6 °C"</span>
    <strong>
      if celsius is some(degrees) { "Here {degrees.to_fixed(1)} °C" } else { "Point at the ground" }
    </strong>
  </div>
}
