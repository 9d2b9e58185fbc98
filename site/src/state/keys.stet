// The keyboard shortcuts that work anywhere on the page.
import widgets/shortcuts { Command }
import ./clock
import ./history
import ./placing

pub type Action = run | step | cancel | undo | redo

pub live commands = [
  Command { id: Action.run, label: "Run or pause", keys: "p" },
  Command { id: Action.step, label: "Pass an hour", keys: "h" },
  Command { id: Action.cancel, label: "Cancel a placement", keys: "escape" },
  Command { id: Action.undo, label: "Undo a decision", keys: "mod+z" },
  Command { id: Action.redo, label: "Redo a decision", keys: "mod+shift+z" },
]

var listener = shortcuts.Listener()

pub fn press(event: KeyEvent) {
  match @listener.press(event, @commands) else return {
    :run => clock.toggle()
    :step => clock.step()
    :cancel => placing.cancel()
    :undo => history.undo_decision()
    :redo => history.redo_decision()
  }
}
