// An apartment on its voter's row, with a menu to mark it by itself.
import widgets/menus { Menu, MenuItem, RadioItem }
import ../desk
import ../rules/register { Apartment }
import ../rules/vote { Hand }
import ../wording

pub view MarkMenu(apartment: Apartment, is_own: Bool, mark: Hand?, is_lit: Bool, is_locked: Bool) {
  title: Text = if is_own { apartment.label } else { "{apartment.label} by proxy" }
  words: Text = if mark is some(hand) { "{title}: {hand.label}" } else { title }
  tone = mark?.name else (if is_own { "owner" } else { "proxy" })

  fn set_mark(to: Hand?) { desk.perform(:floor(:set_mark(apartment.label, to))) }

  <Menu
    class="apartment tone-{tone}"
    class.is-lit={is_lit}
    aria-label="Mark apartment {apartment.label}"
    aria-description={words}
    data-tip="{wording.shares(apartment.share)}, owned by {apartment.owner}"
    disabled={is_locked}
  >
    view label() { {words} }
    <p class="about">"{apartment.label}: {apartment.owner}, {wording.shares(apartment.share)}"</p>
    for choice in Hand.all {
      <RadioItem class="choice" checked={mark == choice} on.click={set_mark(choice)}>
        {choice.label}
      </RadioItem>
    }
    <MenuItem class="choice" disabled={mark is none} on.click={set_mark(none)}>
      "Take the mark off"
    </MenuItem>
  </Menu>
}
