// The dialogs that add items to the agenda, and that edit one.
import widgets/dialog { AlertDialog, Dialog }
import ../desk
import ../rules/agenda { Item }
import ../rules/bylaws { Majority }
import ../rules/comparing { tidy }

pub view AddItemsDialog(on.close) {
  var seen = desk.current
  var text = ""
  var majority = desk.current.bylaws.majorities[0]
  live motions = @text.lines().map(line => tidy(line)).filter(motion => not motion.is_empty())

  fn save() {
    if desk.perform_as_seen(@seen, :plan(:add_items(@motions, @majority))) { on.close() }
  }

  <AlertDialog aria-label="Add items" on.close={on.close()}>
    <form on.submit={save()}>
      <h2>"Add items"</h2>
      <label>
        "Motions, one per line"
        <textarea placeholder="Approve the accounts" value={edit @text}></textarea>
      </label>
      <MajorityField among={@seen.bylaws.majorities} chosen={edit @majority}/>
      <footer>
        <button type="button" on.click={on.close()}>"Cancel"</button>
        <button class="primary" disabled={@motions.is_empty()}>
          "Add {@motions.size.with_noun("item", "items")}"
        </button>
      </footer>
    </form>
  </AlertDialog>
}

pub view ItemDialog(number: Int, original: Item, on.close) {
  var seen = desk.current
  var motion = original.motion
  var majority = original.majority

  fn save() {
    if desk.perform_as_seen(@seen, :plan(:edit_item(number, tidy(@motion), @majority))) {
      on.close()
    }
  }

  <Dialog aria-label="Edit an item" on.close={on.close()}>
    <form on.submit={save()}>
      <h2>"Edit item {number}"</h2>
      <label>"Motion" <input value={edit @motion}/></label>
      <MajorityField among={@seen.bylaws.majorities} chosen={edit @majority}/>
      <footer>
        <button type="button" on.click={on.close()}>"Cancel"</button>
        <button class="primary" disabled={tidy(@motion).is_empty()}>"Save"</button>
      </footer>
    </form>
  </Dialog>
}

view MajorityField(among: [Majority], edit chosen: Majority) {
  fn choose(name: Str) {
    if among.first_where(choice => choice.name == name) is some(choice) { @chosen = choice }
  }

  <label>
    "Majority"
    <select aria-label="Majority" value={@chosen.name} on.change={choose(value)}>
      for position, choice in among key position {
        <option value={choice.name}>{choice.name}</option>
      }
    </select>
    <small>"It needs {@chosen.words()}."</small>
  </label>
}
