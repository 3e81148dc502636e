// The words that lie over the picture. The pointer goes straight through them.
import ./input
import ./labels { Frame, Viewport }
import ./status { Status }
import ./tools
import ./wording { dollars }

pub view Overlay(status: Status, viewport: Viewport) {
  <div class="overlay">
    for label in labels.depths(status.sags_mm, viewport) key label.hollow.place {
      <Tag frame={label.frame} class="depth" class.impassable={label.hollow.stops_the_bus()}>
        "{label.hollow.centimeters()} cm"
      </Tag>
    }
    if input.tool == :gravel and status.place_at_pointer is some(place) {
      price = tools.price_to_level(status.sags_mm, place)
      if price > 0 {
        <Tag frame={labels.price_frame(place, viewport)} class="price">{dollars(price)}</Tag>
      }
    }
  </div>
}

view Tag(frame: Frame, children: view(), ...span) {
  <span
    style.left="{frame.top_left.x}px"
    style.top="{frame.top_left.y}px"
    style.width="{frame.size.x}px"
    style.height="{frame.size.y}px"
    ...
  >
    children()
  </span>
}
