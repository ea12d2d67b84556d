import ./meeting { Meeting }
import ./register { Register }

test "the journal gives a slip's instructions and each correction, and tells like items apart" {
  var meeting = Meeting("Elm House", Register(), bylaws.usual())
  instructions = Map.of([(3, Hand.abstain), (1, Hand.against)], pair => pair)
  corrected = Map.of([(2, Hand.in_favor), (3, Hand.abstain)], pair => pair)
  steps: List<Step> = [
    :plan(:add_items(["Accounts", "Roof", "Roof"], bylaws.usual().majorities[0])),
    :door(:give_proxy("Ana", "Ben", instructions)),
    :instruct("Ana", instructions),
    :instruct("Ana", corrected),
  ]
  for step in steps { meeting.apply(step, Moment.epoch()) }

  expect meeting.journal.map(entry => entry.text) == [
    "Ana named Ben as proxy, with instructions: Against on “Accounts”; Abstain on “Roof” (item 3)",
    "The instructions from Ana were corrected: “Accounts” from Against to the proxy's choice; "
      + "“Roof” (item 2) from the proxy's choice to For",
  ]
}
