// Brings the claim, the valuation and the family's answers together, ready to be matched.
import ./answer_file
import ./belongings { Item }
import ./confirmed { Confirmed }
import ./input { Problem }
import ./lots
import ./sheet { Dispute }
import ./valuation { Line }

// Its lines differ from the valuation's in that all of the lots among them are known.
pub type Case {
  pub readonly items: List<Item>,
  pub readonly lines: List<Line>,
  pub readonly settled: Confirmed,
}

pub fn Case.unanswered(take items: List<Item>, take valued: List<Line>) -> Case {
  Case { lines: lots.decide(valued, items, []), items, settled: Confirmed {} }
}

// `text` is the file of answers. Its counts have to fit the lines, so the lots are decided first.
pub fn Case.answered(
  take items: List<Item>,
  take valued: List<Line>,
  text: Str,
  edit warnings: List<Problem>,
) -> Case {
  given = answer_file.read(text, items, valued, edit warnings)
  lines = lots.decide(valued, items, given.map(each => each.answer))
  Case { settled: Confirmed.new(given, items, lines), items, lines }
}

pub fn Case.dispute(self) -> Dispute { Dispute.new(@items, @lines, @settled) }
