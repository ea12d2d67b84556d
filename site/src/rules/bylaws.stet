// The building's own rules for its meetings.
import json { Json }
import ./threshold { Threshold, at_least, more_than }

// What the shares in favor are measured against.
pub table Base | words: Str {
  cast         | "the shares voted for or against"
  represented  | "the shares represented"
  building     | "the building's shares"
}

pub data Majority { name: Text, threshold: Threshold, base: Base }
pub Majority is Json

pub data Bylaws {
  // The part of the building's shares that has to be represented.
  quorum: Threshold,
  majorities: List<Majority>,
  // Whether a proxy who leaves may pass other owners' votes on to a substitute.
  allows_substitutes: Bool,
} where majorities.size > 0

pub Bylaws is Json

pub fn Majority.words(self) -> Text { "{@threshold.words()} of {@base.words}" }

// A common set of rules, for a building to start from.
pub fn usual() -> Bylaws {
  Bylaws {
    quorum: more_than(1, 2),
    majorities: [
      Majority { name: "Simple majority", threshold: more_than(1, 2), base: :cast },
      Majority { name: "Two thirds", threshold: at_least(2, 3), base: :represented },
      Majority { name: "Absolute majority", threshold: more_than(1, 2), base: :building },
      Majority { name: "Unanimity", threshold: at_least(1, 1), base: :building },
    ],
    allows_substitutes: true,
  }
}
