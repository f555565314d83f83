// Playing from the keyboard.
import widgets/shortcuts { Command, Listener }
import ./bench
import ./breath
import ./hand
import ./master

type Action = thread | ice | blow | tip | undo | redo | escape

var listener = Listener()

live commands: List<Command<Action>> = if breath.show is none {
  tying_commands
} else if master.can_be_asked {
  [ask, escape]
} else {
  [escape]
}

const ask = Command { id: Action.tip, label: "Ask for a tip", keys: "h" }
const escape = Command { id: Action.escape, label: "Let go, or go back", keys: "escape" }

const tying_commands: List<Command<Action>> = [
  Command { id: :thread, label: "Pick up the thread", keys: "t" },
  Command { id: :ice, label: "Pick up the ice", keys: "c" },
  Command { id: :blow, label: "Blow", keys: "b" },
  Command { id: :undo, label: "Undo", keys: "mod+z" },
  Command { id: :redo, label: "Redo", keys: "mod+shift+z" },
  ask,
  escape,
]

// These work wherever the focus is.
pub fn on_page(event: KeyEvent) {
  match @listener.press(event, @commands) else return {
    :thread => hand.pick_up(:thread)
    :ice => hand.pick_up(:ice)
    :blow => breath.blow(bench.plan)
    :tip => master.ask()
    :undo => bench.take_back()
    :redo => bench.redo()
    :escape => {
      hand.forget_gesture_and_choice()
      master.dismiss()
      breath.put_down()
    }
  }
}

// These work while the canvas has the focus.
pub fn on_loop(event: KeyEvent) {
  if breath.show is not none or event.ctrl or event.meta or event.alt { return }
  stride = if event.shift { 5 } else { 1 }
  match event.key {
    "ArrowRight" | "ArrowDown" => hand.walk(stride)
    "ArrowLeft" | "ArrowUp" => hand.walk(-stride)
    "Enter" | " " => if not event.repeat { hand.pin() }
    else => return
  }

  event.prevent_default()
}
