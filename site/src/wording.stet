// Phrases that several screens share.
import ./rules/register { Apartment }

pub fn shares(count: Int) -> Text { count.with_noun("share", "shares") }

pub fn apartments(count: Int) -> Text { count.with_noun("apartment", "apartments") }

// Rounds down, so that a figure which falls short of a threshold never seems to reach it.
pub fn percent(part: Int, whole: Int) -> Text {
  if whole == 0 { return "0%" }
  tenths = part * 1000 / whole
  if tenths % 10 == 0 { "{tenths / 10}%" } else { "{tenths / 10}.{tenths % 10}%" }
}

pub fn vote_title(number: Int, item_number: Int?) -> Text {
  if item_number is some(item) { "Vote {number}, on item {item}" } else { "Vote {number}" }
}

pub fn labels(listed: [Apartment]) -> Text { listed.map(apartment => apartment.label).join(", ") }

expect shares(1) == "1 share" and shares(1000) == "1,000 shares"
expect percent(4999, 10_000) == "49.9%" and percent(1, 2) == "50%" and percent(0, 0) == "0%"
