// What the buttons in the top corner and the keyboard can do.
import icons { Icon }
import widgets/dialog
import widgets/shortcuts { Command }
import ./input { Direction }
import ./session
import ./tools { Tool }
import ./wording { look_label }

pub type Action =
  | choose(Tool?)
  | steer(Direction)
  | zoom(is_closer: Bool)
  | undo
  | pause
  | hurry
  | heat
  | office
  | start_over
  | help

pub const commands: List<Command<Action>> = [
  Command { id: :choose(:gravel), label: Tool.gravel.label, keys: "1" },
  Command { id: :choose(:insulation), label: Tool.insulation.label, keys: "2" },
  Command { id: :choose(:pipe), label: Tool.pipe.label, keys: "3" },
  Command { id: :choose(:plow), label: Tool.plow.label, keys: "4" },
  Command { id: :choose(none), label: look_label, keys: "5" },
  Command { id: :zoom(true), label: "Zoom in", keys: "plus" },
  Command { id: :zoom(false), label: "Zoom out", keys: "-" },
  Command { id: :steer(:left), label: "Aim left", keys: "left" },
  Command { id: :steer(:right), label: "Aim right", keys: "right" },
  Command { id: :steer(:up), label: "Aim up", keys: "up" },
  Command { id: :steer(:down), label: "Aim down", keys: "down" },
  Command { id: :undo, label: "Undo", keys: "z" },
  Command { id: :pause, label: "Pause", keys: "p" },
  Command { id: :hurry, label: "Fast forward", keys: "f" },
  Command { id: :heat, label: "Temperatures", keys: "t" },
  Command { id: :office, label: "Road office", keys: "o" },
  Command { id: :start_over, label: "New road", keys: "n" },
  Command { id: :help, label: "How it works", keys: "?" },
]

// Whether it goes on for as long as its key is held.
pub fn Action.repeats(self) -> Bool { self is :steer(_) | :zoom(_) }

pub fn run(chosen: Action) {
  // Space uses the tool only while the canvas has the focus, since it also presses a button.
  if chosen is :steer(_) | :zoom(_) { Window.focus("road") }

  match chosen {
    :choose(tool) => input.choose(tool)
    :steer(direction) => input.steer(direction)
    :zoom(is_closer) => input.zoom(is_closer)
    :undo => session.undo()
    :pause => session.toggle_pace(:paused)
    :hurry => session.toggle_pace(:fast)
    :heat => session.toggle_heat()
    :office => session.show_office(true)
    :start_over => ask_to_start_over()
    :help => session.show_help(true)
  }
}

pub action ask_to_start_over() {
  skip if running

  if await dialog.confirm(
    "Start on a new road?",
    detail: "This one and its record will be lost.",
    accept: "Start over",
  ) {
    session.start_over()
  }
}

pub view Controls() {
  <div class="controls panel" role="group" aria-label="Controls">
    <Control does={:undo} is_disabled={not session.can_undo}><Icon name={icons.undo_2}/></Control>
    <Control does={:pause} is_on={session.pace == :paused}><Icon name={icons.pause}/></Control>
    <Control does={:hurry} is_on={session.pace == :fast}><Icon name={icons.fast_forward}/></Control>
    <Control does={:heat} is_on={session.shows_heat}><Icon name={icons.thermometer}/></Control>
    <Control does={:office}><Icon name={icons.clipboard_list}/></Control>
    <Control does={:start_over}><Icon name={icons.rotate_ccw}/></Control>
    <Control does={:help}><Icon name={icons.info}/></Control>
  </div>
}

view Control(does: Action, children: view(), is_on: Bool? = none, is_disabled: Bool = false) {
  command = commands.first_where(command => command.id == does) else return

  <button
    class="ghost icon"
    aria-label={command.label}
    aria-pressed={is_on}
    disabled={is_disabled}
    data-tip={command.label}
    data-tip-keys={command.keys.upper_ascii()}
    on.click={run(does)}
  >
    children()
  </button>
}
