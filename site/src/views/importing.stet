// Replacing the register with a list that's pasted, chosen or dropped.
import browser
import uploads { DropZone, FileButton }
import widgets/dialog { AlertDialog }
import widgets/toasts
import ../desk
import ../rules/people
import ../rules/register { Name }
import ../rules/register_text { BadLine, Imported }
import ../wording

type Preview = nothing | only_headings(List<Text>) | ready(Imported) | mistaken(BadLine)

fn preview_of(text: Str, known: [Name]) -> Preview {
  imported = register_text.parse(text, known) catch bad_line { return :mistaken(bad_line) }
  if not imported.register.apartments.is_empty() { return :ready(imported) }
  if imported.headings is some(cells) { :only_headings(cells) } else { :nothing }
}

pub view ImportDialog(on.close) {
  var seen = desk.current
  var text = ""
  live preview = preview_of(@text, people.names(desk.current))

  action load(files: List<File>) {
    restart if running

    file = files.first() else return
    if await Files.read_text(file) is some(contents) {
      @text = contents
    } else {
      toasts.show("That file isn't UTF-8 text. Try pasting its cells instead.", kind: :error)
    }
  }

  fn save() {
    :ready(imported) = @preview else return
    if desk.perform_as_seen(@seen, :amend(:replace_register(imported.register))) { on.close() }
  }

  <AlertDialog aria-label="Import apartments" on.close={on.close()}>
    <form on.submit={save()}>
      <h2>"Import apartments"</h2>
      <p class="muted">"Paste three columns from a spreadsheet. They replace the present list."</p>
      <label>
        "Apartment, owner, share"
        <textarea placeholder="1A, Ana Ortega, 38" value={edit @text}></textarea>
      </label>
      <DropZone on.files={load(value)}>
        <FileButton accept=".csv,.tsv,.txt" multiple={false} on.files={load(value)}>
          "Choose or drop a CSV file"
        </FileButton>
      </DropZone>
      match @preview {
        :nothing => {}
        :only_headings(cells) => <p class="alert" role="status">{headings_note(cells)}</p>
        :ready(imported) => <p class="alert success" role="status">{summary(imported)}</p>
        :mistaken(line) => <p class="alert danger" role="status">
          "Line {line.number}: {line.reason}."
        </p>
      }
      <footer>
        <button type="button" on.click={on.close()}>"Cancel"</button>
        <button class="primary" disabled={@preview is not :ready(_)}>"Use this list"</button>
      </footer>
    </form>
  </AlertDialog>
}

fn summary(imported: Imported) -> Text {
  listed = imported.register
  note = if imported.headings is some(cells) { " {headings_note(cells)}" } else { "" }
  owners = listed.owners().size.with_noun("owner", "owners")
  "{wording.apartments(listed.apartments.size)}, {owners} and {wording.shares(listed.total())}."
    + note
}

// The line is quoted, since it may really be an apartment whose share isn't a number.
fn headings_note(cells: [Text]) -> Text {
  quoted = cells.map(cell => "“{cell}”").join(", ")
  "The first line is taken as headings: {quoted}."
}
