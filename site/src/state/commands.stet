// The keys that work anywhere on the page.
import widgets/shortcuts { Command }
import ./dragging
import ./saved

pub type Action = undo | redo | cancel_drag

pub const all: List<Command<Action>> = [
  Command { id: Action.undo, label: "Undo", keys: "mod+z" },
  Command { id: Action.redo, label: "Redo", keys: "mod+shift+z" },
  Command { id: Action.cancel_drag, label: "Give up a drag", keys: "escape" },
]

var listener = shortcuts.Listener()

pub fn press(event: KeyEvent) {
  // Escape is left to the browser unless there's a drag to give up.
  if event.key == "Escape" and dragging.drag is none { return }
  pressed = @listener.press(event, all) else return
  match pressed {
    :undo => saved.step_back()
    :redo => saved.step_forward()
    :cancel_drag => dragging.cancel()
  }
}
