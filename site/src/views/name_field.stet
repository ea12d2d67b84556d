import widgets/combobox { Listbox }
import ../desk
import ../rules/people { Person }
import ../rules/search
import ../wording

// A field for a name, which suggests some people as it's typed.
pub view NameField(id: HtmlName, label: Str, edit typed: Text, among: [Person], hint: Str) {
  live suggestions = search.suggest(desk.everyone, among, @typed)
  live list = combobox.choices(
    @suggestions.people,
    mode: if @suggestions.highlights_first { :auto_highlight } else { :suggest },
    on.pick: @typed = value.name,
  )

  <div id="{id}-field" class="name-field">
    <label for={id}>{label}</label>
    <input
      id={id}
      type="text"
      role="combobox"
      placeholder="Name or apartment"
      autocomplete="off"
      aria-autocomplete="list"
      aria-expanded={@list.is_showing}
      aria-controls={@list.id}
      aria-activedescendant={@list.active_id}
      value={edit @typed}
      on.input={@list.start_over()}
      on.click={@list.open()}
      on.keydown={_ = @list.press(event)}
      on.blur={@list.close()}
    />
    <small class="muted hint" role="status">{hint}</small>
    // Beside the whole field, the list can't cover the hint, whichever way it opens.
    <Listbox list={@list} anchor={:element("#{id}-field")}>
      view row(person) {
        "{person.name} "<small class="muted">{wording.labels(person.owns)}</small>
      }
    </Listbox>
  </div>
}
