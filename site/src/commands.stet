// The keyboard's shortcuts.
import widgets/shortcuts { Command }

import ./editor
import ./gesture { Tool }

pub type Action = pick(Tool) | undo | redo | remove | cancel

pub const all: List<Command<Action>> = Tool.all.map(tool => Command {
  id: Action.pick(tool),
  label: "{tool.label} tool",
  keys: tool.key,
})
  + [
    Command { id: Action.undo, label: "Undo", keys: "mod+z" },
    Command { id: Action.redo, label: "Redo", keys: "mod+shift+z" },
    Command { id: Action.remove, label: "Remove what's selected", keys: "delete" },
    Command { id: Action.cancel, label: "Cancel a drag, or select nothing", keys: "escape" },
  ]

// These are habits from other keyboards, and are left off the help sheet.
const aliases: List<Command<Action>> = [
  Command { id: Action.remove, label: "Remove", keys: "backspace" },
  Command { id: Action.redo, label: "Redo", keys: "mod+y" },
]

var listener = shortcuts.Listener()

pub fn press(event: KeyEvent) {
  // Even Escape is left to a field, which would go along with the selection.
  if event.in_text_field { return }

  chosen = @listener.press(event, all + aliases) else return
  match chosen {
    :pick(tool) => editor.pick_tool(tool)
    :undo => editor.undo()
    :redo => editor.redo()
    :remove => editor.remove_selected()
    :cancel => editor.let_go()
  }
}
