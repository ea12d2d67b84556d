// Entering what a slip says on each item, and correcting one that's on file.
import widgets/dialog { AlertDialog }
import ../desk
import ../rules/agenda { Item }
import ../rules/room { Instructions, Slip }
import ../rules/vote { Hand }

pub view InstructionFields(items: [Item], instructions: Instructions, on.instruct: Instructions) {
  fn instruct(chosen: [Item], choice: Hand?) {
    var changed = copy instructions
    for item in chosen {
      if choice is some(hand) { changed[item.id] = hand } else { _ = changed.swap_remove(item.id) }
    }

    on.instruct(changed)
  }

  <fieldset class="instructions">
    <legend>"What the slip says"</legend>
    <div class="instruction every-item">
      <strong>"Every item"</strong>
      <Choices
        name="Every item"
        items={items}
        instructions={instructions}
        on.choose={instruct(items, value)}
      />
    </div>
    for position, item in items {
      <div class="instruction">
        <span>"{position + 1}. {item.motion}"</span>
        <Choices
          name="Item {position + 1}"
          items={[item]}
          instructions={instructions}
          on.choose={instruct([item], value)}
        />
      </div>
    }
  </fieldset>
}

view Choices(name: Str, items: [Item], instructions: Instructions, on.choose: Hand?) {
  <div class="choices">
    for hand in Hand.all {
      <button
        type="button"
        class="tone-{hand.name}"
        aria-label="{name}: {hand.label}"
        aria-pressed={items.all(item => instructions.get(item.id) == hand)}
        on.click={on.choose(hand)}
      >
        {hand.label}
      </button>
    }
    <button
      type="button"
      class="tone-silent"
      aria-label="{name}: Up to proxy"
      aria-pressed={items.all(item => not instructions.has(item.id))}
      on.click={on.choose(none)}
    >
      "Up to proxy"
    </button>
  </div>
}

pub view CorrectionDialog(owner: Str, slip: Slip, on.close) {
  var seen = desk.current
  var instructions = slip.instructions

  fn save() {
    if desk.perform_as_seen(@seen, :instruct(owner, @instructions)) { on.close() }
  }

  <AlertDialog aria-label="Instructions from {owner}" on.close={on.close()}>
    <form on.submit={save()}>
      <h2>"Instructions from {owner}"</h2>
      if desk.current.open_vote?.item_number is not none {
        <p class="alert primary">
          "A correction counts in the open vote only if that starts again."
        </p>
      }
      <InstructionFields
        items={@seen.agenda.items}
        instructions={@instructions}
        on.instruct={@instructions = value}
      />
      <footer class="in-reach">
        <button type="button" on.click={on.close()}>"Cancel"</button>
        <button class="primary">"Save"</button>
      </footer>
    </form>
  </AlertDialog>
}

// Such as "For on items 1, 3 · Against on item 2", by the items' present numbers.
pub fn summary(items: [Item], instructions: Instructions) -> Text {
  var parts = List<Text>()
  for hand in Hand.all {
    var numbers = List<Text>()
    for position, item in items {
      if instructions.get(item.id) == hand { numbers.push("{position + 1}") }
    }

    noun = if numbers.size == 1 { "item" } else { "items" }
    if not numbers.is_empty() { parts.push("{hand.label} on {noun} {numbers.join(", ")}") }
  }

  if parts.is_empty() { "No instructions" } else { parts.join(" · ") }
}
