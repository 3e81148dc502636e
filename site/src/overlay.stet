// The words that lie over the picture. The pointer goes straight through them.
import ./labels { Frame, Viewport }
import ./status { Status }

pub view Overlay(status: Status, viewport: Viewport) {
  <div class="overlay">
    for label in labels.depths(status.sags_mm, viewport) key label.hollow.place {
      <Tag frame={label.frame} class="depth" class.impassable={label.hollow.stops_the_bus()}>
        "{label.hollow.centimeters()} cm"
      </Tag>
    }
  </div>
}

view Tag(frame: Frame, children: view(), ...span) {
  <span
    style.left="{frame.top_left.x}px"
    style.top="{frame.top_left.y}px"
    style.width="{frame.size.x}px"
    style.height="{frame.size.y}px"
    ...
  >
    children()
  </span>
}
