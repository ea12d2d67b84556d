// The building's quorum and majorities, and the dialogs that change them.
import icons { Icon }
import widgets/dialog { Dialog }
import ../desk
import ../rules/bylaws { Base, Bylaws, Majority }
import ../rules/comparing { is_same_text, tidy }
import ../rules/meeting { Meeting }
import ../rules/threshold { Threshold }
import ../wording
import ./fraction { FractionFields, typed_from }

live rules = desk.current.bylaws

fn adopt(seen: Meeting, changed: Bylaws) -> ignorable Bool {
  desk.perform_as_seen(seen, :amend(:set_bylaws(changed)))
}

pub view Thresholds() {
  var is_editing_quorum = false
  var editing: Majority? = none

  <section class="card stack">
    <h3>"The building's rules"</h3>
    <ul class="list rules">
      <Rule
        name="Quorum"
        meaning={quorum_words(@rules.quorum, desk.attendance.building)}
        on.choose={@is_editing_quorum = true}
      />
      for position, majority in @rules.majorities key position {
        <Rule name={majority.name} meaning={majority.words()} on.choose={@editing = majority}/>
      }
    </ul>
    <button
      on.click={@editing = Majority { name: "", threshold: threshold.at_least(3, 4), base: :cast }}
    >
      <Icon name={icons.plus}/>"Add a majority"
    </button>
    <label>
      <input
        type="checkbox"
        role="switch"
        checked={@rules.allows_substitutes}
        on.change={adopt(desk.current, Bylaws { ..@rules, allows_substitutes: checked })}
      />
      "A proxy who leaves may pass slips on"
    </label>
  </section>
  if @is_editing_quorum { <QuorumDialog on.close={@is_editing_quorum = false}/> }
  if @editing is some(majority) {
    <MajorityDialog key={majority.name} original={majority} on.close={@editing = none}/>
  }
}

fn quorum_words(quorum: Threshold, total: Int) -> Text {
  words = "{quorum.words()} of the building's shares"
  if total == 0 { words } else { "{words}: {wording.shares(quorum.needed(total))}" }
}

view Rule(name: Str, meaning: Str, on.choose) {
  <li>
    <div><strong>{name}</strong><small>{meaning}</small></div>
    <button class="ghost icon" aria-label="Edit {name}" on.click={on.choose()}>
      <Icon name={icons.pencil}/>
    </button>
  </li>
}

view QuorumDialog(on.close) {
  var seen = desk.current
  var typed = typed_from(@rules.quorum)

  fn save() {
    quorum = @typed.to_threshold() else return
    if adopt(@seen, Bylaws { ..@rules, quorum }) { on.close() }
  }

  <Dialog aria-label="The quorum" on.close={on.close()}>
    <form on.submit={save()}>
      <h2>"The quorum"</h2>
      <FractionFields
        legend="The part of the building's shares to be represented"
        typed={edit @typed}
      />
      <footer>
        <button type="button" on.click={on.close()}>"Cancel"</button>
        <button class="primary" disabled={@typed.to_threshold() is none}>"Save"</button>
      </footer>
    </form>
  </Dialog>
}

// An original that isn't among the building's majorities is a new one.
view MajorityDialog(original: Majority, on.close) {
  var seen = desk.current
  var name = original.name
  var typed = typed_from(original.threshold)
  var base = original.base
  live is_listed = @rules.majorities.any(other => other.name == original.name)
  live others = @rules.majorities.filter(other => other.name != original.name)
  live is_taken = @others.any(other => is_same_text(other.name, tidy(@name)))

  fn save() {
    changed = Majority {
      name: tidy(@name),
      threshold: @typed.to_threshold() else return,
      base: @base,
    }

    if not @is_listed {
      keep(@others + [changed])
    } else if desk.perform_as_seen(@seen, :amend(:change_majority(original, changed))) {
      on.close()
    }
  }

  fn keep(majorities: [Majority]) {
    if adopt(@seen, Bylaws { ..@rules, majorities }) { on.close() }
  }

  <Dialog aria-label="A majority" on.close={on.close()}>
    <form on.submit={save()}>
      <h2>"A majority"</h2>
      <label>"Name" <input placeholder="Three quarters" value={edit @name}/></label>
      if @is_taken {
        <small class="danger" role="alert">"Another majority has that name."</small>
      }
      <FractionFields legend="The shares in favor have to be" typed={edit @typed}/>
      <select aria-label="Measured against" value={edit @base}>
        for choice in Base.all { <option value={choice.name}>"of {choice.words}"</option> }
      </select>
      <footer>
        if @is_listed and not @others.is_empty() {
          <button type="button" class="ghost danger" on.click={keep(@others)}>"Remove"</button>
        }
        <button type="button" on.click={on.close()}>"Cancel"</button>
        <button
          class="primary"
          disabled={tidy(@name).is_empty() or @is_taken or @typed.to_threshold() is none}
        >
          "Save"
        </button>
      </footer>
    </form>
  </Dialog>
}
