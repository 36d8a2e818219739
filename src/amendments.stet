// What an amendment asks for, and the lines that it would leave in a case.
import error
import json { Json }
import ./cases { Comment, Line, max_lines, Proposal, Revision }
import ./catalog { Code, Days }
import ./refusals

// Stands for each of a case's lines that has this store, this product or both.
pub data Selector { store: Code? = none, product: Code? = none }
  where store is not none or product is not none, "needs a store, a product or both"

pub Selector is Json { null_is_none = false }

pub spec fn Selector.matches(self, line: Line) -> Bool {
  (@store is none or @store == line.store) and (@product is none or @product == line.product)
}

// Looking these up avoids comparing each of 5,000 lines with each of 5,000 selectors.
fn selectors_for(line: Line) -> [Selector; 3] {
  [
    Selector { store: line.store },
    Selector { product: line.product },
    Selector { store: line.store, product: line.product },
  ]
}

pub type Selectors = List<Selector> where it.size <= max_lines, "may have at most 5,000 entries"
pub type AddedLines = List<Line> where it.size <= max_lines, "may have at most 5,000 lines"

pub data Amendment {
  take_out: Selectors = [],
  add: AddedLines = [],
  sell_down_days: Days? = none,
  comment: Comment = "",
}

pub Amendment is Json { null_is_none = false }

// What this would do to the proposal, if nothing were refused.
pub fn Amendment.revision_of(self, proposal: Proposal) -> Revision {
  claim every line: Line {
    result.taken_out.has(line)
      == (proposal.lines.has(line) and any it in @take_out { it.matches(line) })
  }

  wanted = Set.of(@take_out)
  Revision {
    added: @add,
    taken_out: proposal.lines.filter(line => selectors_for(line).any(it => wanted.has(it))),
    sell_down_days: @sell_down_days else proposal.sell_down_days,
  }
}

// Each selector has to match one of the case's lines, and each added line has to be new to it.
pub fn Amendment.require_fits(self, lines: [Line]) {
  var matching = Set<Selector>()
  for line in lines { matching.extend(selectors_for(line)) }
  if @take_out.first_where(it => not matching.has(it)) is some(selector) {
    var ids = List<(Text, Text)>()
    if selector.store is some(store) { ids.push(("store", store)) }
    if selector.product is some(product) { ids.push(("product", product)) }
    fail refusals.about(error.new(422, "the case has no such line", code: "not_in_case"), ids)
  }

  var seen = Set.of(lines)
  for line in @add {
    if seen.has(line) {
      refusal = error.new(422, "a line is added twice, or is already here", code: "repeated_line")
      fail refusals.about(refusal, [("store", line.store), ("product", line.product)])
    }

    seen.add(line)
  }
}

pub fn revised(proposal: Proposal, revision: Revision) -> Proposal {
  gone = Set.of(revision.taken_out)
  lines = proposal.lines.filter(line => not gone.has(line)) + revision.added
  if lines.is_empty() {
    fail error.new(422, "the case would have no lines", code: "no_lines")
  }

  if lines.size > max_lines {
    fail error.new(422, "the case would have more than 5,000 lines", code: "too_many_lines")
  }

  amended = Proposal { ..proposal, lines, sell_down_days: revision.sell_down_days }
  if amended == proposal {
    fail error.new(422, "this changes nothing", code: "no_change")
  }

  amended
}
