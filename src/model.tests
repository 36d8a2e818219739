// A plain model of the service, written from SPEC.md, README.md and NOTES.md. It has no indexes and
// keeps no fates, and calls none of the service's code. Money is in cents, and dates are days from
// the start.
import ./cases { Stage }
import ./people { Role }

pub data Product {
  category: Text,
  price: Int,
  cost: Int,
  needs: List<Text>,
  refill_for: List<Text>,
  refill_days: Int,
}

pub data Figures { yearly_units: Int, stock: Int, last_sold: Int? }
pub data Job { role: Role, areas: List<Text> = [] }
pub data Review { role: Role, area: Text?, approved_by: Text? = none }

// Each entry in `take_out` is a store, a product or both.
pub data Amendment {
  take_out: List<(Text?, Text?)> = [],
  add: List<(Text, Text)> = [],
  sell_down_days: Int? = none,
}

pub data Revision { added: List<(Text, Text)>, taken_out: List<(Text, Text)>, sell_down_days: Int }

// What a line needs, as of when it joined its case, and who has approved the case since then.
pub data Membership { needs: List<Review>, approvers: List<Job> = [] }

// Each line is a store and a product. `roles` has the role in which each manager has acted on it,
// and `writers` proposed it or amended it as its author.
pub data Case {
  author: Text,
  lines: List<(Text, Text)>,
  sell_down_days: Int,
  reviews: List<Review>,
  writers: Set<Text>,
  members: Map<(Text, Text), Membership>,
  revisions: List<Revision>,
  roles: Map<Text, Role> = Map(),
  hand_overs: List<(Text, Text)> = [],  // who asked for each, and who got the case
  carried_out_by: Set<Text> = Set(),
  stage: Stage = :in_review,
  sell_down_began: Int? = none,
  written_off_units: Int = 0,
  accepted_gaps: Set<(Text, Text, Text)> = Set(),  // each store, refill and device
  acceptances: Int = 0,  // how many times its history says that gaps were accepted
}

// A case is named by its position. `shares` are in ten-thousandths.
pub data Model {
  jobs: Map<Text, Job>,
  regions: Map<Text, Text> = Map(),
  is_essential: Map<Text, Bool> = Map(),
  products: Map<Text, Product> = Map(),
  shares: Map<Text, List<(Text, Int)>> = Map(),
  listings: Map<(Text, Text), Figures> = Map(),
  cases: List<Case> = [],
  today: Int = 0,
}

pub type Action =
  | approve(accepts_refill_gaps: Bool)
  | approve_stale
  | reject
  | withdraw
  | stop_orders(accepts_refill_gaps: Bool)
  | sell_down(accepts_refill_gaps: Bool)
  | remove(accepts_refill_gaps: Bool, writes_off_stock: Bool)

pub fn Action.accepts_refill_gaps(self) -> Bool {
  self is :approve(true) | :stop_orders(true) | :sell_down(true) | :remove(true, _)
}

// What a request may leave out of a product.
pub type OptionalField = refill_for | refill_days

pub type Step =
  | set_region(store: Text, region: Text)
  | set_essential(need: Text, is_essential: Bool)
  | set_product(id: Text, product: Product, left_out: List<OptionalField>)
  | set_shares(id: Text, shares: List<(Text, Int)>)
  | set_figures(store: Text, product: Text, figures: Figures)
  | set_job(person: Text, job: Job)
  | wait_days(Int)
  | crash
  | propose(person: Text, lines: List<(Text, Text)>, sell_down_days: Int)
  | amend(person: Text, at: Int, amendment: Amendment)
  | hand_over(person: Text, at: Int, to: Text)  // The person may be "admin", who has no job.
  | act(person: Text, at: Int, action: Action)

pub fn Case.is_under_way(self) -> Bool { @stage is :approved | :orders_stopped | :selling_down }
pub fn Case.is_open(self) -> Bool { @stage is :in_review or @is_under_way() }
pub fn Case.is_called_off(self) -> Bool { @stage is :rejected | :withdrawn }

pub fn Job.covers(self, review: Review) -> Bool {
  @role == review.role and (@role is :supply_manager or @areas.any(area => review.area == area))
}

pub fn Model.case_with(self, line: (Text, Text)) -> Int? {
  @cases.find_where(case => case.lines.has(line) and not case.is_called_off())
}

// The lines that approved cases are taking away or have taken, and those of these cases.
pub fn Model.gone_with(self, ahead: [Int]) -> List<(Text, Text)> {
  var gone = List<(Text, Text)>()
  for at, case in @cases {
    if case.is_under_way() or case.stage is :removed or ahead.has(at) { gone += case.lines }
  }

  gone
}

// Whether anyone buys it, or could.
fn Model.is_live(self, line: (Text, Text)) -> Bool {
  @listings.get(line) is some(figures) and (figures.yearly_units, figures.stock) != (0, 0)
}

// The products that the store would have left.
fn Model.left_in(self, store: Text, ahead: [Int]) -> List<Product> {
  gone = @gone_with(ahead)
  @products.filter_map((id, product) => {
    if @is_live((store, id)) and not gone.has((store, id)) { product } else { none }
  })
}

// Each store and essential need that the case has a product for, and that `ahead` would leave
// unmet.
pub fn Model.essential_gaps(self, at: Int, ahead: [Int]) -> Set<(Text, Text)> {
  var gaps = Set<(Text, Text)>()
  for (store, id) in @cases[at].lines {
    for need in @products[id].needs {
      if @is_essential[need] and not @left_in(store, ahead).any(left => left.needs.has(need)) {
        gaps.add((store, need))
      }
    }
  }

  gaps
}

// Each store, refill, device and last day.
pub fn Model.refill_gaps(self, at: Int, ahead: [Int]) -> Set<(Text, Text, Text, Int)> {
  var gaps = Set<(Text, Text, Text, Int)>()
  for (store, refill) in @cases[at].lines {
    for device in @products[refill].refill_for {
      figures = @listings.get((store, device)) else continue
      if figures.last_sold is none and figures.yearly_units == 0 { continue }
      last_day = (figures.last_sold else @today) + @products[device].refill_days
      if @today <= last_day
          and not @left_in(store, ahead).any(left => left.refill_for.has(device)) {
        gaps.add((store, refill, device, last_day))
      }
    }
  }

  gaps
}

// The store and the need or device of each gap for which the case drops a live listing.
pub fn Model.live_gaps(self, at: Int, ahead: [Int]) -> Set<(Text, Text)> {
  live = @cases[at].lines.filter(line => @is_live(line))
  needs = @essential_gaps(at, ahead).filter(((store, need)) => {
    live.any(line => line.0 == store and @products[line.1].needs.has(need))
  })

  devices = @refill_gaps(at, ahead).filter(gap => live.has((gap.0, gap.1)))
  Set.of(needs.keys() + devices.map(gap => (copy gap.0, copy gap.2)))
}

pub fn Model.new_gaps(self, at: Int) -> Set<(Text, Text, Text)> {
  gaps = @refill_gaps(at, [at]).map(gap => (copy gap.0, copy gap.1, copy gap.2))
  Set.of(gaps).difference(@cases[at].accepted_gaps)
}

// Every product that a shopper might go on to try, once they have tried `path`.
fn Model.tries(self, store: Text, path: [Text], gone: [(Text, Text)]) -> List<Text> {
  decreases 4 - path.size

  last = path[path.size - 1]
  if path.size >= 4 or not gone.has((store, last)) { return [] }
  var tried = List<Text>()
  for (next, share) in @shares[last] {
    if share > 0 and not path.has(next) { tried += [next] + @tries(store, path + [next], gone) }
  }

  tried
}

pub fn Model.relies_on(self, at: Int, other: Int) -> Bool {
  if at == other or not @cases[other].is_open() or @cases[at].is_called_off() { return false }
  gone = @gone_with([at])
  is_tried = @cases[at].lines.any(((store, product)) => {
    @tries(store, [product], gone).any(tried => @cases[other].lines.has((store, tried)))
  })

  are_in_review = @cases[at].stage is :in_review and @cases[other].stage is :in_review
  opens_a_gap = @live_gaps(at, [at, other]) != @live_gaps(at, [at])
  is_tried or (are_in_review and opens_a_gap)
}

// Takes a step. Returns the code of its refusal, or "".
pub fn Model.take_step(edit self, step: Step) -> Text {
  match step {
    :set_region(store, region) => @regions[store] = region
    :set_essential(need, is_essential) => @is_essential[need] = is_essential
    :set_product(id, product, left_out) => return @set_product(id, product, left_out)
    :set_shares(id, shares) => @shares[id] = shares
    :set_figures(store, product, figures) => {
      last_sold = figures.last_sold else @listings.get((store, product))?.last_sold
      @listings[(store, product)] = Figures { ..figures, last_sold }
    }
    :set_job(person, job) => @jobs[person] = job
    :wait_days(days) => @today += days
    :crash => {}
    :propose(person, lines, sell_down_days) => return @propose(person, lines, sell_down_days)
    :amend(person, at, amendment) => return @amend(person, at, amendment)
    :hand_over(person, at, to) => return @hand_over(person, at, to)
    :act(person, at, action) => {
      if @refusal_of(person, at, action) is some(code) { return code }
      @act(person, at, action)
    }
  }

  ""
}

fn Model.set_product(
  edit self,
  id: Text,
  take product: Product,
  left_out: [OptionalField],
) -> Text {
  if not left_out.has(:refill_for) and product.refill_for.has(id) { return "own_refill" }
  if left_out.has(:refill_for) { product.refill_for = @products.get(id)?.refill_for else [] }
  if left_out.has(:refill_days) {
    product.refill_days = @products.get(id)?.refill_days else 365
  }

  @products[id] = product
  ""
}

fn Model.propose(edit self, author: Text, lines: [(Text, Text)], sell_down_days: Int) -> Text {
  if @jobs[author].role is not :planner { return "wrong_role" }
  var reviews: List<Review> = [Review { role: :supply_manager, area: none }]
  for (store, product) in lines {
    if not @listings.has((store, product)) { return "not_listed" }
    if @case_with((store, product)) is not none { return "in_another_case" }
    reviews.push_unique(Review { role: :category_manager, area: @products[product].category })
    reviews.push_unique(Review { role: :regional_manager, area: @regions[store] })
  }

  writers = Set.of([copy author])
  members = Map.of(lines, line => (line, @joining(line)))
  revisions: List<Revision> = [Revision { added: lines, taken_out: [], sell_down_days }]
  @cases.push(Case { author, lines, sell_down_days, reviews, writers, members, revisions })
  ""
}

fn Model.joining(self, line: (Text, Text)) -> Membership {
  Membership {
    needs: [
      Review { role: :supply_manager, area: none },
      Review { role: :category_manager, area: @products[line.1].category },
      Review { role: :regional_manager, area: @regions[line.0] },
    ],
  }
}

fn matches(entry: (Text?, Text?), line: (Text, Text)) -> Bool {
  (entry.0 else line.0) == line.0 and (entry.1 else line.1) == line.1
}

fn Model.amend(edit self, person: Text, at: Int, amendment: Amendment) -> Text {
  var case = @cases[at]
  (job, added) = (@jobs[person], amendment.add)
  taken_out = case.lines.filter(line => amendment.take_out.any(entry => matches(entry, line)))
  sell_down_days = amendment.sell_down_days else case.sell_down_days
  does_more = not added.is_empty() or sell_down_days != case.sell_down_days
  if person != case.author or job.role is not :planner {
    if not case.reviews.any(review => job.covers(review)) { return "not_allowed" }
    if case.has_other_role(person, job) { return "two_roles" }
    if case.carried_out_by.has(person) and job.role is not :supply_manager { return "two_roles" }
    if does_more or taken_out.any(line => not case.members[line].needs.any(it => job.covers(it))) {
      return "not_allowed"
    }
  }

  if not case.is_open() or (case.is_under_way() and does_more) { return "wrong_stage" }
  if amendment.take_out.any(entry => not case.lines.any(line => matches(entry, line))) {
    return "not_in_case"
  }

  if added.any(line => (case.lines + added).count(it => it == line) > 1) { return "repeated_line" }
  for line in added {
    if not @listings.has(line) { return "not_listed" }
    if @case_with(line) is not none { return "in_another_case" }
  }

  case.lines = case.lines.filter(line => not taken_out.has(line)) + added
  if case.lines.is_empty() { return "no_lines" }
  if taken_out.is_empty() and not does_more { return "no_change" }

  for line in added { case.members[line] = @joining(line) }
  if case.stage is :in_review { case.review_again(added, does_more) }
  case.sell_down_days = sell_down_days
  if person == case.author { case.writers.add(person) } else { case.roles[person] = job.role }
  case.revisions.push(Revision { added, taken_out, sell_down_days })
  @cases[at] = case
  ""
}

fn Case.review_again(edit self, added: [(Text, Text)], clears_supply: Bool) {
  var reviews = List<Review>()
  for line in @lines {
    for review in @members[line].needs { reviews.push_unique(review) }
  }

  for edit review in reviews {
    is_cleared = @lines.any(line => {
      added.any(it => it.0 == line.0) and @members[line].needs.has(review)
    })

    earlier = @reviews.first_where(it => it.role == review.role and it.area == review.area)
    if not is_cleared { review.approved_by = earlier?.approved_by }
  }

  if clears_supply or reviews.all(review => review.approved_by is not none) {
    reviews[0].approved_by = none
  }

  @reviews = reviews
}

fn Model.hand_over(edit self, person: Text, at: Int, to: Text) -> Text {
  if person != @cases[at].author and person != "admin" { return "not_author" }
  if not @cases[at].is_open() { return "wrong_stage" }
  if @jobs[to].role is not :planner { return "not_a_planner" }
  if to == @cases[at].author { return "no_change" }
  if @cases[at].reviews.any(review => review.approved_by == to) { return "has_approved" }
  @cases[at].author = to
  @cases[at].hand_overs.push((person, to))
  ""
}

// Whether something stops this person from acting on the case as a manager with this job.
fn Case.has_other_role(self, person: Text, job: Job) -> Bool {
  person == @author or (@roles.get(person) is some(role) and role != job.role)
}

fn Model.refusal_of(self, person: Text, at: Int, action: Action) -> Text? {
  (case, job) = (@cases[at], @jobs[person])
  if action is :withdraw {
    if person != case.author { return "not_author" }
    return if case.is_open() { none } else { "wrong_stage" }
  }

  if action is :approve(_) | :approve_stale | :reject {
    if not case.reviews.any(review => job.covers(review)) { return "not_a_reviewer" }
  } else if job.role is not :supply_manager {
    return "wrong_role"
  }

  if case.has_other_role(person, job) { return "two_roles" }
  if action is :approve(_) | :approve_stale and case.writers.has(person) { return "two_roles" }
  needed_stage: Stage = match action {
    :approve(_) | :approve_stale | :reject | :withdraw => :in_review
    :stop_orders(_) => :approved
    :sell_down(_) => :orders_stopped
    :remove(_, _) => :selling_down
  }

  if case.stage != needed_stage { return "wrong_stage" }
  if action is :approve_stale { return "stale_revision" }
  if action is :reject { return none }
  is_owed = case.reviews.any(review => job.covers(review) and review.approved_by is none)
  if action is :approve(_) and not is_owed { return "already_approved" }
  if not @essential_gaps(at, [at]).is_empty() { return "essential_need" }
  if action is :approve(_) and @rivals(at).any(rival => @cases[rival].is_under_way()) {
    return "mutual_reliance"
  }

  if not @new_gaps(at).is_empty() {
    if not action.accepts_refill_gaps() { return "refill_needed" }
    if case.writers.has(person) { return "two_roles" }
  }

  has_stock = case.lines.any(line => @listings[line].stock > 0)
  if action is :remove(_, false) and has_stock { "stock_left" } else { none }
}

pub fn Model.positions(self) -> List<Int> { List.filled_by(@cases.size, at => Int(at)) }

pub fn Model.rivals(self, at: Int) -> List<Int> {
  @positions().filter(other => @relies_on(at, other) and @relies_on(other, at))
}

fn Model.act(edit self, person: Text, at: Int, action: Action) {
  (job, rivals) = (@jobs[person], @rivals(at))
  var case = @cases[at]
  match action {
    :approve(_) => {
      case.roles[person] = job.role
      for line in case.lines { case.members[line].approvers.push(job) }
      for edit review in case.reviews {
        if job.covers(review) and review.approved_by is none { review.approved_by = person }
      }

      if case.reviews.all(review => review.approved_by is not none) {
        case.stage = :approved
        for rival in rivals {
          for edit review in @cases[rival].reviews { review.approved_by = none }
        }
      }
    }
    :approve_stale => panic("it's always refused")
    :reject => case.stage = :rejected
    :withdraw => case.stage = :withdrawn
    :stop_orders(_) => case.stage = :orders_stopped
    :sell_down(_) => (case.stage, case.sell_down_began) = (:selling_down, @today)
    :remove(_, _) => {
      case.stage = :removed
      for line in case.lines {
        case.written_off_units += replace(edit @listings[line].stock, 0)
      }
    }
  }

  if action is :stop_orders(_) | :sell_down(_) | :remove(_, _) { case.carried_out_by.add(person) }
  if action.accepts_refill_gaps() and not @new_gaps(at).is_empty() {
    case.acceptances += 1
    if case.stage is not :in_review { case.accepted_gaps.add_all(@new_gaps(at)) }
  }

  @cases[at] = case
}
