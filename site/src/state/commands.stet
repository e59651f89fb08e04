// What the page's keyboard shortcuts do.
import widgets/shortcuts { Command }
import ./chisel
import ./keeping
import ./play
import ./pointing
import ./spin

pub type Action = undo | redo | swap_sides | send_across | keep | radar | spin | let_go

pub const all: List<Command<Action>> = [
  Command { id: :undo, label: "Undo", keys: "mod+z" },
  Command { id: :redo, label: "Redo", keys: "mod+shift+z" },
  Command { id: :swap_sides, label: "Swap sides", keys: "s" },
  Command { id: :send_across, label: "Send the gripped slice across", keys: "x" },
  Command { id: :keep, label: "Keep", keys: "k" },
  Command { id: :radar, label: "Radar hint", keys: "r" },
  Command { id: :spin, label: "Pause or spin", keys: "p" },
  Command { id: :let_go, label: "Drop the stroke, or the held reading", keys: "escape" },
]

// Shift may still be down from steering the slice. The help needn't list this.
const with_shift: List<Command<Action>> = [Command { id: :send_across, label: "", keys: "shift+x" }]

var listener = shortcuts.Listener()

pub fn hear(key: KeyEvent) {
  chosen = @listener.press(key, all + with_shift) else return
  match chosen {
    :undo => play.step_back()
    :redo => play.step_forward()
    :swap_sides => if not key.repeat { play.swap_sides() }
    :send_across => chisel.send_gripped_across()
    :keep => if not key.repeat { keeping.keep() }
    :radar => if not key.repeat { play.ping() }
    :spin => if not key.repeat { spin.toggle() }
    :let_go => if chisel.pose is :cutting(_) { chisel.put_down() } else { pointing.clear() }
  }
}
