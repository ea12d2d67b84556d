import ../rules/register { Apartment }
import ../rules/vote { Hand }
import ../wording

// A tag for each apartment that someone owns, and for each that she holds as a proxy.
pub view Tags(own: [Apartment], held: [Apartment], is_lit: Bool) {
  for apartment in own {
    <span class="tag tone-owner" class.is-lit={is_lit} data-tip={wording.shares(apartment.share)}>
      {apartment.label}
    </span>
  }
  for apartment in held {
    <span
      class="tag tone-proxy"
      class.is-lit={is_lit}
      data-tip="{wording.shares(apartment.share)}, for {apartment.owner}"
    >
      "for {apartment.label}"
    </span>
  }
}

pub view InstructionTag(apartment: Apartment, instruction: Hand) {
  <span
    class="tag is-lit tone-{instruction.name}"
    data-tip="{wording.shares(apartment.share)}, for {apartment.owner}"
  >
    "{apartment.label}: {instruction.label}"
  </span>
}
