// Chooses what a worksheet asks about each item, from what the dispute sheet has left open.
import ./assignment { Pair }
import ./confirmed { Confirmed }
import ./differences { Kind }
import ./figures { Usd }
import ./sheet { Dispute }

pub type Why = check | question | candidate | lot | missing

// An offer with no line asks whether the item really is missing.
pub data Offer { why: Why, line: Size? = none, units: Int? = none }

// What the dispute sheet says of one item.
data ItemFindings {
  matched: List<Size> = [],  // The lines that it's on.
  checks: List<Offer> = [],
  asked: List<Size> = [],  // The lines that a question offers it.
  unmatched: Int = 0,
  unmatched_kind: Kind? = none,  // What its unmatched units are listed under.
}

pub type Offers {
  dispute: read Dispute,
  settled: read Confirmed,
  findings: List<ItemFindings>,
  unmatched_on_line: List<Int?>,  // A lot has no count.
  unclaimed: List<Size>,  // The counted lines that have units under "Valued but not claimed".
  agreeing: Map<Text, List<Bool>>,  // For a room of ours, whether each line's agrees with it.
}

pub fn Offers.new(dispute: Dispute, settled: Confirmed) -> Offers {
  var findings = List.filled(dispute.items.size, ItemFindings {})
  var unmatched_on_line = List<Int?>.filled(dispute.lines.size, none)
  var unclaimed = List<Size>(), agreeing = Map<Text, List<Bool>>()
  for entry in dispute.entries {
    match (entry.item, entry.line) {
      (some(item), some(line)) => {
        findings[item].matched.push(line)
        if dispute.is_to_check(entry) {
          findings[item].checks.push(Offer { why: :check, line, units: entry.units })
        }
      }
      (some(item), none) => {
        findings[item].unmatched = entry.units else panic("an item always has a count")
        findings[item].unmatched_kind = entry.kind

        // Comparing rooms is slow, and many items share one.
        ours = dispute.items[item]
        if not agreeing.has(ours.room) {
          agreeing[ours.room] = dispute.lines.map(line => not sheet.has_moved(ours, line))
        }
      }
      (none, some(line)) if entry.units is some(units) => {
        unmatched_on_line[line] = units
        if entry.kind == :not_claimed and units > 0 { unclaimed.push(line) }
      }
      else => {}
    }
  }

  for question in dispute.matching.questions {
    for pair in question.choices { findings[pair.item].asked.push(pair.line) }
  }

  unclaimed.sort()
  Offers { dispute, settled, findings, unmatched_on_line, unclaimed, agreeing }
}

// Offers no more than both sides have unmatched, so that a yes can always stand.
fn Offers.offer(self, why: Why, item: Size, line: Size) -> Offer {
  ours = @findings[item].unmatched
  Offer { why, line, units: min(ours, @unmatched_on_line[line] else ours) }
}

// Whether the pair is neither matched nor settled by an answer.
fn Offers.is_open(self, item: Size, line: Size) -> Bool {
  @settled.is_open(item, line) and not @findings[item].matched.has(line)
}

// The family isn't asked again about a pair that they've answered, or closed with "none".
spec fn is_unsettled(settled: Confirmed, item: Size, offer: Offer) -> Bool {
  offer.line is some(line)
    and not settled.decided.has(Pair { item, line })
    and not settled.closed_items.has(item)
    and not settled.closed_lines.has(line)
}

// A line that may be offered as a candidate, with how far its price is from the item's.
data ScoredLine { line: Size, points: Int, distance: Usd }

fn ScoredLine.beats(self, other: ScoredLine) -> Bool {
  @points > other.points or (@points == other.points and @distance < other.distance)
}

// Returns the best three and any that tie with the third, best first.
fn shortlist(candidates: [ScoredLine]) -> List<ScoredLine> {
  claim result.size >= min(candidates.size, 3)
  claim every kept in result { candidates.has(kept) }

  // One is only left out for those that are really better, so the order of the rows never decides.
  claim every each in candidates {
    result.has(each) or every kept in result {
      kept.points > each.points or (kept.points == each.points and kept.distance < each.distance)
    }
  }

  ranked = candidates.sorted_by(each => (-each.points, each.distance))
  third = ranked.get(2) else return ranked
  ranked.filter(each => not third.beats(each))
}

// `agrees` says for each line whether its room agrees with the item's.
fn Offers.candidates(self, item: Size, agrees: [Bool]) -> List<Offer> {
  claim every offer in result { is_unsettled(@settled, item, offer) }

  (ours, age) = (@dispute.items[item].price(), @dispute.items[item].age)
  var candidates = List<ScoredLine>()
  for at in @unclaimed {
    line = @dispute.lines[at]
    theirs = line.price() else panic("an unclaimed line has units")
    if theirs > ours * 2 or not @is_open(item, at) { continue }
    signs = [
      agrees[at],
      @unmatched_on_line[at] == @findings[item].unmatched,
      age is not none and age == line.age,
      theirs <= ours <= theirs * 2,
    ]

    points = signs.count(holds => holds)
    candidates.push(ScoredLine { line: at, points, distance: (ours - theirs).abs() })
  }

  shortlist(candidates).map(each => @offer(:candidate, item, each.line))
}

fn Offers.lots(self, item: Size, agrees: [Bool]) -> List<Offer> {
  claim every offer in result { is_unsettled(@settled, item, offer) }

  ours = @dispute.items[item].price()
  var lots = List<Offer>()
  for at, line in @dispute.lines {
    if line.is_lot() and agrees[at] and line.cost >= ours and @is_open(item, at) {
      lots.push(@offer(:lot, item, at))
    }
  }

  lots
}

// Returns an item's open rows, in order.
pub fn Offers.for_item(self, item: Size) -> List<Offer> {
  found = @findings[item]
  var offers = found.checks.sorted_by(offer => offer.line else panic("a match has a line"))
  offers += found.asked.sorted().map(line => @offer(:question, item, line))
  if found.unmatched_kind is some(:missing | :reduced_count) {
    agrees = @agreeing.get(@dispute.items[item].room) else panic("each such room was compared")
    offers += @candidates(item, agrees) + @lots(item, agrees)
  }

  if found.unmatched_kind is some(:missing) and not @settled.closed_items.has(item) {
    offers.push(Offer { why: :missing })
  }

  offers
}
