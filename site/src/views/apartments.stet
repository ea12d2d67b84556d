// The register as a table, with a menu to change each row.
import icons { Icon }
import extra/data_table { column }
import widgets/menus { Menu, MenuItem }
import ../desk
import ../rules/register { Apartment, Name }
import ../wording
import ./apartment_forms { ApartmentDialog, RespellDialog }
import ./importing { ImportDialog }

type Job = add | import_list | change(Apartment) | respell(Name)

pub view Apartments(is_locked: Bool) {
  var doing: Job? = none
  live listed = desk.current.register

  <section class="work">
    <header>
      <hgroup>
        <h2>"Apartments"</h2>
        <p>
          "{wording.apartments(@listed.apartments.size)} with {wording.shares(@listed.total())}"
        </p>
      </hgroup>
      <button disabled={is_locked} on.click={@doing = :import_list}>
        <Icon name={icons.clipboard_paste}/>"Import a list"
      </button>
      <button class="primary" disabled={is_locked} on.click={@doing = :add}>
        <Icon name={icons.plus}/>"Add apartments"
      </button>
    </header>
    <RegisterTable is_locked={is_locked} on.choose={@doing = value}/>
  </section>
  match @doing {
    some(:add) => <ApartmentDialog key="new" original={none} on.close={@doing = none}/>
    some(:change(apartment)) => <ApartmentDialog
      key={apartment.label}
      original={apartment}
      on.close={@doing = none}
    />
    some(:respell(name)) => <RespellDialog name={name} on.close={@doing = none}/>
    some(:import_list) => <ImportDialog on.close={@doing = none}/>
    none => {}
  }
}

view RegisterTable(is_locked: Bool, on.choose: Job) {
  live total = desk.current.register.total()
  live columns = [
    column("label", "Apartment"),
    column("owner", "Owner", cell_class: "wrap"),
    column("share", "Share"),
    column("part", "Part", numeric: true, has_data: false),
    data_table.actions_column("Changes"),
  ]
  live table =
    data_table.table(desk.current.register.apartments, apartment => apartment.label, @columns)

  <div class="card stack">
    <data_table.Search table={@table}/>
    <data_table.Table
      table={@table}
      label="Apartments"
      cards={false}
      empty="Add the apartments one by one, or import a list."
    >
      view cell(apartment, field) {
        match field {
          "part" => "{wording.percent(apartment.share, @total)}"
          "actions" => <RowMenu
            apartment={apartment}
            is_locked={is_locked}
            on.choose={on.choose(value)}
          />
          else => "{@table.cell_text(apartment, field)}"
        }
      }
    </data_table.Table>
    if desk.current.register.apartments.size > 10 { <data_table.Footer table={@table}/> }
  </div>
}

view RowMenu(apartment: Apartment, is_locked: Bool, on.choose: Job) {
  <Menu class="ghost icon small" aria-label="Change {apartment.label}" disabled={is_locked}>
    view label() { <Icon name={icons.ellipsis}/> }
    <MenuItem on.click={on.choose(:change(apartment))}>"Edit the apartment"</MenuItem>
    <MenuItem on.click={on.choose(:respell(apartment.owner))}>"Correct the owner's name"</MenuItem>
    <MenuItem class="danger" on.click={desk.perform(:amend(:remove_apartment(apartment.label)))}>
      "Remove"
    </MenuItem>
  </Menu>
}
