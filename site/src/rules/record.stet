// Who represented each apartment at a vote, as it's printed and as it's exported.
import csv
import fields
import ./tally
import ./vote { Seat, Vote }

pub data Line {
  apartment: Text,
  owner: Text,
  share: Int,
  represented_by: Text,
  capacity: Text,
  counted_as: Text,
  is_instructed: Bool,
}

pub Line is fields.Fields

pub fn lines(vote: Vote) -> List<Line> {
  claim result.size == vote.roll.size
  claim every position, seat in vote.roll {
    result[position].apartment == seat.apartment.label
      and result[position].owner == seat.apartment.owner
      and result[position].share == seat.apartment.share
      and result[position].is_instructed == (seat.instruction is not none)
  }

  // Whenever a share was represented, its line names the person who carried it.
  claim every position, seat in vote.roll {
    vote.stance(seat) == :absent or seat.voter?.name == result[position].represented_by
  }

  // It says by what right she carried it, and how its instruction, its mark or else her hand
  // counted.
  claim every position, seat in vote.roll {
    if vote.stance(seat) != :absent and seat.voter is some(voter) {
      result[position].capacity == match voter.capacity {
        :owner => "Owner"
        :proxy => "Proxy"
        :substitute(proxy) => "Substitute for {proxy}"
      }
    }
  }

  claim every position, seat in vote.roll {
    if vote.stance(seat) != :absent and seat.voter is some(voter) {
      mark = vote.marks.get(seat.apartment.label)
      chosen = if mark is none { vote.hands.get(voter.name) } else { mark }
      result[position].counted_as
        == match if seat.instruction is none { chosen } else { seat.instruction } {
          some(:in_favor) => "For"
          some(:against) => "Against"
          some(:abstain) => "Abstained"
          none => "No hand"
        }
    }
  }

  // Any other line credits nobody, though it tells of a voter who walked out.
  claim every position, seat in vote.roll {
    if vote.stance(seat) == :absent {
      result[position].capacity == ""
        and result[position].counted_as == "Not represented"
        and result[position].represented_by == match seat.voter {
          some(voter) => "Nobody: {voter.name} left without voting"
          none => "Nobody"
        }
    }
  }

  vote.roll.map(seat => Line {
    apartment: seat.apartment.label,
    owner: seat.apartment.owner,
    share: seat.apartment.share,
    represented_by: representative(vote, seat),
    capacity: capacity(vote, seat),
    counted_as: vote.stance(seat).label,
    is_instructed: seat.instruction is not none,
  })
}

fn representative(vote: Vote, seat: Seat) -> Text {
  voter = seat.voter else return "Nobody"
  if vote.stance(seat) is :absent { "Nobody: {voter.name} left without voting" } else { voter.name }
}

fn capacity(vote: Vote, seat: Seat) -> Text {
  if vote.stance(seat) is :absent { return "" }
  match seat.voter?.capacity {
    some(:owner) => "Owner"
    some(:proxy) => "Proxy"
    some(:substitute(proxy)) => "Substitute for {proxy}"
    none => ""
  }
}

// One row for each apartment at each vote.
pub fn spreadsheet(votes: [Vote]) -> Text {
  var sheet = csv.Writer.for_people(',', columns: [:general, :words, :general, :words])
  sheet.write_row([
    "Vote", "Motion", "Result", "Apartment", "Owner", "Share", "Represented by", "As", "Counted as",
    "Item", "Instructed",
  ])
  for position, closed in votes {
    outcome = tally.count(closed).outcome
    item: Text = if closed.item_number is some(number) { "{number}" } else { "" }
    for line in lines(closed) {
      sheet.write_row([
        "{position + 1}",
        closed.motion,
        outcome.label,
        line.apartment,
        line.owner,
        "{line.share}",
        line.represented_by,
        line.capacity,
        line.counted_as,
        item,
        if line.is_instructed { "Yes" } else { "" },
      ])
    }
  }

  // Excel needs the byte-order mark to read accents.
  "\u{feff}{sheet.take_text()}"
}
