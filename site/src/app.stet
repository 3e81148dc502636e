// The page: a canvas that fills the window, with the dashboard and the tools over it.
import browser
import widgets/dialog
import widgets/shortcuts
import widgets/toasts
import widgets/tooltips
import ./commands { Controls }
import ./dashboard { Dashboard }
import ./help { Help }
import ./input
import ./layer { Layer }
import ./office { Office }
import ./overlay { Overlay }
import ./pipe { Pipe }
import ./road { Road }
import ./session
import ./toolbar { Toolbar }
import ./world { World }

// Only the road's tick runs a pipe, so what it claims about the air holds for the whole page.
claim never uses Pipe.cool except [Road.tick]

// Once a road is open, only that tick warms or chills the ground, so no other code can act as a
// pipe, or melt ice in order to drain it.
claim never uses Layer.warm except [Road.tick, World.new]

// A road is only given up by the action that asks first.
claim never uses session.start_over except [commands.ask_to_start_over]

view Page() {
  var listener = shortcuts.Listener()

  <main
    class="dark"
    on.pointerdown={input.press_anywhere(event)}
    on.pointerup={input.lift_anywhere(event)}
    on.pointercancel={input.lift_anywhere(event)}
    on.pointerleave={input.lift_anywhere(event)}
    on.keyup={input.lift_key_anywhere(event)}
    on.keydown={
      input.press_key_anywhere(event)
      chosen = @listener.press(event, commands.commands) else return
      if not event.repeat or chosen.repeats() { commands.run(chosen) }
    }
  >
    <canvas
      id="road"
      role="application"
      tabindex="0"
      aria-label="A road across the tundra, cut open to show the frozen ground and its wedges of ice."
      class.looking={input.tool is none}
      on.mount={session.show_on(element)}
      on.pointerdown={input.press_picture(event)}
      on.pointermove={input.move_over_picture(event)}
      on.pointerup={input.lift_from_picture(event)}
      on.pointercancel={input.leave_picture(event)}
      on.pointerleave={input.leave_picture(event)}
      on.wheel={input.turn_wheel(event)}
      on.keydown={input.press_key_on_picture(event)}
      on.keyup={input.lift_key_on_picture(event)}
      on.blur={input.blur_picture()}
    ></canvas>
    if input.crosshair is some(at) {
      <div class="crosshair" style.left="{at.x * 100}%" style.top="{at.y * 100}%"></div>
    }
    if session.has_gpu == false {
      <p class="no-gpu panel">"This page needs WebGPU."</p>
    } else if session.status is some(status) {
      if session.viewport is some(viewport) { <Overlay status={status} viewport={viewport}/> }
      <header><Dashboard status={status}/><Controls/></header>
      <Toolbar status={status}/>
      if session.shows_help { <Help ledger={status.ledger}/> }
      if session.shows_office { <Office status={status}/> }
    }
    <toasts.ToastList/>
    <tooltips.Tooltips/>
    <dialog.ConfirmDialog/>
  </main>
}
