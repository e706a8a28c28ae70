// The keyboard's shortcuts.
import widgets/shortcuts { Command }
import ./draft
import ./hand { Tool }
import ./history
import ./viewing

pub type Action = pick(Tool) | undo | redo | cancel

pub const commands: List<Command<Action>> = [
  Command { id: :pick(:paint(:forest)), label: "Paint forest", keys: "1" },
  Command { id: :pick(:paint(:field)), label: "Paint fields", keys: "2" },
  Command { id: :pick(:paint(:pavement)), label: "Paint pavement", keys: "3" },
  Command { id: :pick(:paint(:wetland)), label: "Paint wetland", keys: "4" },
  Command { id: :pick(:paint(:strip)), label: "Paint grass strips", keys: "5" },
  Command { id: :pick(:erase), label: "Erase", keys: "e" },
  Command { id: :pick(:trace), label: "Trace", keys: "t" },
  Command { id: :pick(:mark), label: "Mark the farm's land", keys: "m" },
  Command { id: :pick(:unmark), label: "Unmark it", keys: "u" },
  Command { id: :undo, label: "Undo", keys: "mod+z" },
  Command { id: :redo, label: "Redo", keys: "mod+shift+z" },
  Command { id: :cancel, label: "Cancel a stroke or a trace", keys: "escape" },
]

// The key that picks a tool, as the keyboard shows it.
pub fn key_for(tool: Tool) -> Text {
  command = commands.first_where(it => it.id == :pick(tool)) else panic("every tool has a key")
  command.keys.upper_ascii()
}

var listener = shortcuts.Listener()

pub fn press_shortcut(event: KeyEvent) {
  chosen = @listener.press(event, commands) else return
  match chosen {
    :pick(tool) => hand.pick_tool(tool)
    :undo => if draft.has_stroke { draft.cancel() } else { history.undo() }
    :redo => history.redo()
    :cancel => if draft.has_stroke { draft.cancel() } else { viewing.trace_from(none) }
  }
}
