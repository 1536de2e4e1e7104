// Chooses what a worksheet asks about each item, from what the dispute sheet has left open.
import ./confirmed { Confirmed }
import ./sheet { Dispute }

pub type Why = check | question | missing

// An offer with no line asks whether the item really is missing.
pub data Offer { why: Why, line: Size? = none, units: Int? = none }

// What the dispute sheet says of one item.
data Standing {
  checks: List<Offer> = [],
  asked: List<Size> = [],  // The lines that a question offers it.
  unmatched: Int = 0,
  is_missing: Bool = false,
}

pub type Offers {
  dispute: read Dispute,
  settled: read Confirmed,
  standings: List<Standing>,
  unmatched_on_line: List<Int?>,  // A lot has no count.
}

pub fn Offers.new(dispute: Dispute, settled: Confirmed) -> Offers {
  var standings = List.filled(dispute.items.size, Standing {})
  var unmatched_on_line = List<Int?>.filled(dispute.lines.size, none)
  for entry in dispute.entries {
    match (entry.item, entry.line) {
      (some(item), some(line)) => if dispute.is_to_check(entry) {
        standings[item].checks.push(Offer { why: :check, line, units: entry.units })
      }
      (some(item), none) => {
        standings[item].unmatched = entry.units else panic("an item always has a count")
        standings[item].is_missing = entry.kind == :missing
      }
      (none, some(line)) if entry.kind is :question => unmatched_on_line[line] = entry.units
      else => {}
    }
  }

  for question in dispute.matching.questions {
    for pair in question.choices { standings[pair.item].asked.push(pair.line) }
  }

  Offers { dispute, settled, standings, unmatched_on_line }
}

// Offers no more than both sides have unmatched, so that a yes can always stand.
fn Offers.offer(self, why: Why, item: Size, line: Size) -> Offer {
  ours = @standings[item].unmatched
  Offer { why, line, units: min(ours, @unmatched_on_line[line] else ours) }
}

// Returns an item's open rows, in order.
pub fn Offers.for_item(self, item: Size) -> List<Offer> {
  standing = @standings[item]
  var offers = standing.checks.sorted_by(offer => offer.line else panic("a match has a line"))
  offers += standing.asked.sorted().map(line => @offer(:question, item, line))
  if standing.is_missing and not @settled.closed_items.has(item) {
    offers.push(Offer { why: :missing })
  }

  offers
}
