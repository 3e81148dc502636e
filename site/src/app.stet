// The page: a canvas that fills the window.
import browser
import ./session

view Page() {
  <main>
    <canvas
      role="img"
      aria-label="A road across the tundra, cut open to show the frozen ground and its wedges of ice."
      on.mount={session.show_on(element)}
    ></canvas>
    if session.has_gpu == false { <p>"This page needs WebGPU."</p> }
  </main>
}
