import widgets/combobox { Combobox }
import ../desk
import ../rules/people { Person }
import ../rules/search
import ../wording

// A field for a name, which suggests some people as it's typed.
pub view NameField(id: HtmlName, label: Str, edit typed: Text, among: [Person], hint: Str) {
  live suggestions = search.suggest(desk.everyone, among, @typed)

  <div class="name-field">
    <label for={id}>{label}</label>
    <Combobox
      id={id}
      placeholder="Name or apartment"
      text={@typed}
      options={@suggestions.people}
      mode={if @suggestions.highlights_first { :auto_highlight } else { :suggest }}
      no_options=""
      on.input={@typed = value}
      on.pick={@typed = value.name}
    >
      view row(person) {
        "{person.name} "<small class="muted">{wording.labels(person.owns)}</small>
      }
    </Combobox>
    <small class="muted hint" role="status">{hint}</small>
  </div>
}
