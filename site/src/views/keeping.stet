// Saving a meeting to a file, opening one, and clearing the desk.
import browser
import icons { Icon }
import json
import uploads { FileButton }
import widgets/dialog
import widgets/toasts
import ../desk
import ../rules/meeting { Meeting }
import ../screens

fn save_copy() {
  newest = desk.newest()
  Files.download(File([json.encode(newest)], "{newest.building} meeting.json"))
}

pub fn save_unreadable() {
  if desk.unreadable_text() is some(text) {
    Files.download(File([text], "unreadable meeting.json"))
  }
}

action open_copy(files: List<File>) {
  skip if running

  file = files.first() else return
  text = await Files.read_text(file) else ""

  // A meeting with no name would pass for a clear desk, and be replaced without a question.
  if json.try_decode<Meeting>(text) is some(opened) and not opened.building.is_empty() {
    put_on_desk(opened)
  } else {
    toasts.show("That isn't a saved meeting, or it's damaged.", kind: :error)
  }
}

pub action put_on_desk(other: Meeting) {
  skip if running

  if desk.is_still_clear() or await agrees_to("Replace the meeting on the desk?", "Replace") {
    screens.begin(other)
  }
}

action start_next_meeting() {
  skip if running

  if await agrees_to(
    "Clear the agenda, check-ins, slips and votes, and keep the building?",
    "Clear",
  ) {
    ending = desk.newest()
    screens.begin(Meeting(ending.building, ending.register, ending.bylaws))
  }
}

pub action erase_everything() {
  skip if running

  if await agrees_to("Erase this building and its meeting?", "Erase") {
    screens.begin(desk.blank(""))
  }
}

fn agrees_to(question: Str, verb: Str) -> Bool {
  screen = if desk.is_unreadable { "this screen" } else { "the Building screen" }
  detail = "This can't be undone. To keep what's here, first save a copy from {screen}."
  await dialog.confirm(question, detail: detail, accept: verb, is_destructive: true)
}

pub view OpenButton() {
  <FileButton accept=".json" multiple={false} on.files={open_copy(value)}>
    <Icon name={icons.folder_open}/>"Open a saved copy"
  </FileButton>
}

pub view Keeping() {
  <section class="card stack">
    <h3>"This meeting"</h3>
    <small class="muted">"Every tap is saved in this browser, and nothing is sent anywhere."</small>
    <div class="row">
      <button on.click={save_copy()}><Icon name={icons.download}/>"Save a copy"</button>
      <OpenButton/>
      <button on.click={start_next_meeting()}>"Start the next meeting"</button>
      <button class="ghost danger" on.click={erase_everything()}>"Erase everything"</button>
    </div>
  </section>
}
