// A fraction that some shares have to reach, such as "more than 1/2" or "at least 2/3".
import json { Json }

pub table Comparison | words: Str {
  more_than          | "more than"
  at_least           | "at least"
}

pub data Threshold { comparison: Comparison, numerator: u16, denominator: u16 }
  where is_reachable(comparison, numerator, denominator)

pub Threshold is Json

fn is_reachable(comparison: Comparison, numerator: u16, denominator: u16) -> Bool {
  numerator < denominator
    or (comparison == :at_least and 0 < numerator and numerator == denominator)
}

// Returns none for a fraction that nobody could reach, such as "more than 3/3".
pub fn of(comparison: Comparison, numerator: u16, denominator: u16) -> Threshold? {
  if not is_reachable(comparison, numerator, denominator) { return none }
  Threshold { comparison, numerator, denominator }
}

pub fn more_than(numerator: u16, denominator: u16) -> Threshold {
  require numerator < denominator

  Threshold { comparison: :more_than, numerator, denominator }
}

pub fn at_least(numerator: u16, denominator: u16) -> Threshold {
  require numerator <= denominator and denominator > 0

  Threshold { comparison: :at_least, numerator, denominator }
}

// What a threshold means, with no division and so no rounding. No shares at all never meet one,
// or a motion on which everybody abstained would have "at least 2/3" of the votes cast.
pub spec fn meets(part: Int, whole: Int, threshold: Threshold) -> Bool {
  part > 0 and match threshold.comparison {
    :more_than => part * threshold.denominator > whole * threshold.numerator
    :at_least => part * threshold.denominator >= whole * threshold.numerator
  }
}

// The fewest shares, out of `whole`, that meet the threshold.
pub fn Threshold.needed(self, whole: Int) -> Int {
  require whole >= 0

  // Rule 3: no fraction is rounded.
  claim every part: Int { (part >= result) == meets(part, whole, self) }

  // A unanimous building can always decide.
  claim 1 <= result <= max(whole, 1)

  scaled = whole * @numerator
  match @comparison {
    :more_than => scaled / @denominator + 1
    :at_least => max(scaled.ceil_div(@denominator), 1)
  }
}

pub fn Threshold.words(self) -> Text {
  if @numerator == @denominator { return "all" }
  if @numerator == 0 { return "any" }
  if @denominator == 100 { return "{@comparison.words} {@numerator}%" }
  "{@comparison.words} {@numerator}/{@denominator}"
}
