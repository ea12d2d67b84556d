// Taking back a tap that was a mistake.
import icons { Icon }
import widgets/dialog
import widgets/shortcuts { Command }
import widgets/toasts
import ../desk

type Direction = back | forward

const commands: List<Command<Direction>> = [
  Command { id: Direction.back, label: "Undo", keys: "mod+z" },
  Command { id: Direction.forward, label: "Redo", keys: "mod+shift+z" },
]

var listener = shortcuts.Listener()

pub fn press(key: KeyEvent) {
  match @listener.press(key, commands) {
    some(:back) => undo()
    some(:forward) => redo()
    none => {}
  }
}

action undo() {
  skip if running

  change = copy desk.last_change
  var outcome = desk.undo_change()
  if outcome is :would_reopen_vote {
    detail = "Its result is withdrawn from the minutes until you close it again."
    if await dialog.confirm("Reopen the last vote?", detail: detail, accept: "Reopen") {
      outcome = desk.undo_change(may_reopen: true)
    }
  }

  if outcome is :undone { toasts.show("Undone: {change}", duration: 3s) }
}

fn redo() {
  if desk.redo_change() { toasts.show("Redone: {desk.last_change}", duration: 3s) }
}

pub view UndoButtons() {
  <div class="undoing">
    <small class="muted last-change">{desk.last_change}</small>
    <button disabled={not desk.can_undo} on.click={undo()}>
      <Icon name={icons.undo_2}/>"Undo"
    </button>
    <button
      class="ghost icon"
      aria-label="Redo"
      data-tip="Redo"
      disabled={not desk.can_redo}
      on.click={redo()}
    >
      <Icon name={icons.redo_2}/>
    </button>
  </div>
}
