// The keyboard's shortcuts.
import widgets/shortcuts { Command, Listener }
import ./controls { Tool }

pub type Action = choose(Tool) | pause | step | hurry | rain | help

pub const commands: List<Command<Action>> = [
  Command { id: :choose(:sun), label: "Sunlight", keys: "1" },
  Command { id: :choose(:vein), label: "Vein", keys: "2" },
  Command { id: :choose(:crack), label: "Crack", keys: "3" },
  Command { id: :choose(:snail), label: "Snail", keys: "4" },
  Command { id: :choose(:eraser), label: "Erase", keys: "5" },
  Command { id: :choose(:lens), label: "Lens", keys: "6" },
  Command { id: :choose(:plot), label: "Plot", keys: "7" },
  Command { id: :pause, label: "Pause or play", keys: "p" },
  Command { id: :step, label: "Play one round", keys: "." },
  Command { id: :hurry, label: "Fast forward", keys: "f" },
  Command { id: :rain, label: "Make it rain", keys: "r" },
  Command { id: :help, label: "How it works", keys: "?" },
]

var listener = Listener()

pub fn press(event: KeyEvent) {
  // The list of rocks counts as a text field, where F would pick Far shores. Nothing here is typed.
  action = @listener.press(KeyEvent { ..event, in_text_field: false }, commands) else return
  match action {
    :choose(tool) => controls.choose(tool)
    :pause => controls.toggle_pause()
    :step => controls.play_one_round()
    :hurry => controls.toggle_speed()
    :rain => controls.call_for_rain()
    :help => controls.show_help(true)
  }
}
