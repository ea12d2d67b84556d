import widgets/combobox { Listbox }
import ../desk
import ../rules/people { Person }
import ../rules/search
import ../wording

// A field for a name, which suggests some people as it's typed. With `settles_first`, the first
// Enter after typing never sends the form, even if there's no suggestion for it to pick.
pub view NameField(
  id: HtmlName,
  label: Str,
  edit typed: Text,
  among: [Person],
  hint: Str,
  settles_first: Bool = false,
) {
  var is_settled = true
  live suggestions = search.suggest(desk.everyone, among, @typed)
  live list = combobox.choices(
    @suggestions.people,
    mode: if @suggestions.highlights_first { :auto_highlight } else { :suggest },
    on.pick: pick(value.name),
  )

  fn pick(name: Str) {
    @typed = name
    @is_settled = true
  }

  fn press(key: KeyEvent) {
    if @list.press(key) { return }
    if key.key == "Enter" and settles_first and not @is_settled {
      key.prevent_default()
      @is_settled = true
    }
  }

  <div id="{id}-field" class="name-field">
    <label for={id}>{label}</label>
    <input
      id={id}
      type="text"
      role="combobox"
      placeholder="Name or apartment"
      autocomplete="off"
      aria-autocomplete="list"
      aria-expanded={@list.is_showing}
      aria-controls={@list.id}
      aria-activedescendant={@list.active_id}
      value={edit @typed}
      on.input={
        @is_settled = false
        @list.start_over()
      }
      on.click={@list.open()}
      on.keydown={press(event)}
      on.blur={@list.close()}
    />
    <small class="muted hint" role="status">{hint}</small>
    // Beside the whole field, the list can't cover the hint, whichever way it opens.
    <Listbox list={@list} anchor={:element("#{id}-field")}>
      view row(person) {
        "{person.name} "<small class="muted">{wording.labels(person.owns)}</small>
      }
    </Listbox>
  </div>
}
