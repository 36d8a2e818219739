// A case is a proposal to drop products from stores, and all that has happened to it.
import json { Json }
import time
import ./catalog { Code, Days, Fate, Name }
import ./people { Role }

// One product to drop from one store.
pub data Line { store: Code, product: Code }
pub Line is Json

pub fn Line.key(self) -> (Text, Text) { (@store, @product) }

pub spec fn has_line(lines: [Line], store: Str, product: Str) -> Bool {
  any line in lines { line.store == store and line.product == product }
}

pub fn products_by_store(lines: [Line]) -> Map<Text, List<Text>> {
  claim every store: Text, product: Text {
    (result.get(store) is some(products) and products.has(product))
      == has_line(lines, store, product)
  }

  var found = Map<Text, List<Text>>()
  for line in lines { found.get_or_insert(line.store, []).push(line.product) }
  found
}

pub const max_lines = 5_000

pub type Lines = List<Line> where 1 <= it.size <= max_lines, "must have 1 to 5,000 lines"
pub type Comment = Text where it.size <= 2_000

pub type Stage =
  | in_review
  | approved
  | orders_stopped
  | selling_down
  | removed
  | rejected
  | withdrawn

pub table may_follow(earlier: Stage, later: Stage) -> Bool {
  :in_review      | :approved or :rejected or :withdrawn => true
  :approved       | :orders_stopped or :withdrawn        => true
  :orders_stopped | :selling_down or :withdrawn          => true
  :selling_down   | :removed or :withdrawn               => true
  _               | _                                    => false
}

// The code and the store's rules both use that table, so only this would notice a slip in it.
claim every earlier: Stage, later: Stage {
  if may_follow(earlier, later) {
    earlier is not :removed | :rejected | :withdrawn and match later {
      :in_review => false
      :approved | :rejected => earlier is :in_review
      :orders_stopped => earlier is :approved
      :selling_down => earlier is :orders_stopped
      :removed => earlier is :selling_down
      :withdrawn => true
    }
  }
}

// Whether a case at this stage is approved, or has gone on from there toward removal.
pub fn Stage.has_gone_ahead(self) -> Bool {
  self is :approved | :orders_stopped | :selling_down | :removed
}

pub fn Stage.is_under_way(self) -> Bool { self is :approved | :orders_stopped | :selling_down }

pub fn Stage.is_open(self) -> Bool { self is :in_review or @is_under_way() }

// The fate of each listing in the case `id`, once that reaches this stage.
pub fn Stage.fate(self, id: Str) -> Fate {
  match self {
    :in_review => :proposed(id)
    :approved | :orders_stopped | :selling_down => :leaving(id)
    :removed => :removed(id)
    :rejected | :withdrawn => :staying
  }
}

// One of the approvals that a case needs. `area` is a category or a region, and supply has none.
pub data Review { role: Role, area: Text? = none, approved_by: Text? = none }
pub Review is Json

pub fn Review.unapproved(self) -> Review { Review { role: @role, area: @area } }

// The category of a line's product, and the region of its store.
pub data LineAreas { category: Code, region: Code }

// Each of a case's lines, in order, with the areas that it had on joining.
pub type CaseAreas = Map<Line, LineAreas>

// The reviews that a line needs, before anyone has given them.
pub fn LineAreas.reviews(self) -> [Review; 3] {
  [
    Review { role: :supply_manager },
    Review { role: :category_manager, area: @category },
    Review { role: :regional_manager, area: @region },
  ]
}

pub type Action =
  | proposed
  | accepted_refill_gaps
  | approved
  | rejected
  | withdrawn
  | reset_approvals
  | stopped_orders
  | began_sell_down
  | removed
  | amended
  | handed_over

// `by` is an account id. Only an amendment has a `revision`, which is the one that it made, and
// only a hand-over has `to`, which is the new author.
pub data Event {
  at: Moment,
  by: Text,
  action: Action,
  comment: Comment = "",
  revision: Int? = none,
  to: Text? = none,
}

pub Event is Json

// What the planner asks for, with any amendments. `sell_down_days` is how long the stock is given
// to sell.
pub data Proposal { title: Name, lines: Lines, sell_down_days: Days }
pub Proposal is Json

// What one revision did to a case's lines, each list in the case's order, and the days that it
// left.
pub data Revision { added: List<Line>, taken_out: List<Line>, sell_down_days: Days }
pub Revision is Json

pub fn Proposal.as_revision(self) -> Revision {
  Revision { added: @lines, taken_out: [], sell_down_days: @sell_down_days }
}

// By store and refill, the devices that a case's managers have agreed to leave without a refill.
pub type AcceptedGaps = Map<(Text, Text), Set<Text>>

pub data Case {
  proposal: Proposal,
  author: Text,
  stage: Stage,
  reviews: List<Review>,
  history: List<Event>,
  written_off_units: Int = 0,
  cleared_approvals: Set<Review> = Set(),  // by a rival's approval, or by an amendment
  accepted_gaps: AcceptedGaps = Map(),
  revision: Int = 1,
  amenders: Set<(Text, Role)> = Set(),  // each account that has amended it, and in which role
}

// Whether this account has the case now, or had a hand in what it proposes.
pub fn Case.is_proposal_of(self, account: Text) -> Bool {
  // The code and the store's rules both call this, so only this would notice a slip in it.
  claim result
    == (account == @author
      or (any event in @history { event.by == account and event.action is :proposed })
      or @amenders.has((account, Role.planner)))

  account == @author or @was_proposed_by(account) or @amenders.has((account, Role.planner))
}

pub fn Case.was_proposed_by(self, account: Str) -> Bool {
  @history.any(event => event.action is :proposed and event.by == account)
}

pub fn Case.has_every_approval(self) -> Bool {
  @reviews.all(review => review.approved_by is not none)
}

// The days that the stock still has to sell. They start to run out when selling down begins.
pub fn Case.sell_down_days_left(self, now: Moment) -> Days {
  if @stage is :removed { return 0 }
  allowed = @proposal.sell_down_days
  start = @history.first_where(event => event.action is :began_sell_down) else return allowed

  // The clock may have been set back since then.
  days_gone = max(time.days_between(time.date(start.at), time.date(now)), 0)
  max(allowed - days_gone, 0)
}
