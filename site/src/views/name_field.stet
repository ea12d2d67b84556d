import text_search
import widgets/combobox { Combobox }
import ../rules/people { Person }
import ../wording

// Whether a search finds this person, by her name or by an apartment that she owns.
pub fn is_match(person: Person, search: Str) -> Bool {
  text_search.contains(person.name, search.trim())
    or person.owns.any(apartment => text_search.contains(apartment.label, search.trim()))
}

// A field for a name, which suggests some people as it's typed.
pub view NameField(id: HtmlName, label: Str, edit typed: Text, among: [Person], hint: Str) {
  live matches = among.filter(person => is_match(person, @typed))

  <div class="name-field">
    <label for={id}>{label}</label>
    <Combobox
      id={id}
      placeholder="Name or apartment"
      text={@typed}
      options={@matches}
      mode={:auto_highlight}
      no_options=""
      on.input={@typed = value}
      on.pick={@typed = value.name}
    >
      view row(person) {
        "{person.name} "<small class="muted">{wording.labels(person.owns)}</small>
      }
    </Combobox>
    <small class="muted hint" role="status">{hint}</small>
  </div>
}
