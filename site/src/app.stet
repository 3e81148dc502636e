// The page: a canvas that fills the window, with the dashboard and the tools over it.
import browser
import widgets/toasts
import ./dashboard { Dashboard }
import ./session
import ./toolbar { Toolbar }

view Page() {
  <main class="dark">
    <canvas
      role="img"
      aria-label="A road across the tundra, cut open to show the frozen ground and its wedges of ice."
      on.mount={session.show_on(element)}
      on.pointerdown={session.press(event)}
      on.pointermove={session.move(event)}
      on.pointerup={session.lift(event)}
      on.pointercancel={session.leave()}
      on.pointerleave={session.leave()}
    ></canvas>
    if session.has_gpu == false {
      <p class="no-gpu panel">"This page needs WebGPU."</p>
    } else if session.status is some(status) {
      <header><Dashboard status={status}/></header>
      <Toolbar status={status}/>
    }
    <toasts.ToastList/>
  </main>
}
