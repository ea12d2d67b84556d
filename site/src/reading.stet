// A vote's result in sentences, for the chair to read out and for the minutes.
import ./rules/tally { Tally }
import ./rules/vote { Vote }
import ./wording { shares }

pub fn sentences(vote: Vote) -> List<Text> {
  counted = tally.count(vote)
  [on_quorum(vote, counted), on_majority(vote, counted)]
}

fn on_quorum(vote: Vote, counted: Tally) -> Text {
  finding = if counted.outcome is :no_quorum { "was not met" } else { "was met" }
  "With {counted.represented.with_commas()} of {shares(counted.building)} represented, "
    + "the quorum of {counted.needed_for_quorum.with_commas()} ({vote.quorum.words()}) {finding}."
}

fn on_majority(vote: Vote, counted: Tally) -> Text {
  if counted.outcome is :no_quorum { return "Nothing is decided, whatever the hands showed." }
  "The motion needed {shares(counted.needed_to_carry)} in favor, being {vote.majority.words()} "
    + "({counted.base.with_commas()}), and it had {counted.in_favor.with_commas()}."
}
