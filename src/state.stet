// The stored data, and the rules that every change to it has to follow.
import time
import server/saved_state { Tx }
import server/store
import ./access
import ./cases { Case, CaseAreas, Line, LineAreas, may_follow, Review, Revision }
import ./catalog { Fate, Listing, Need, Price, Product, Shares, Store }
import ./essentials
import ./people { Job }
import ./refills
import ./reliance

pub data ProductIndexes { need: store.Index<Text>, device: store.Index<Text> }

pub ProductIndexes is store.Indexes<Text, Product> {
  fn add_keys(edit self, _id: Text, product: Product) {
    claim every need: Text {
      @need.has(need) == ((old @need).has(need) or product.needs.has(need))
    }

    claim every device: Text {
      @device.has(device) == ((old @device).has(device) or product.refill_for.has(device))
    }

    for need in product.needs { @need.add(need) }
    for device in product.refill_for { @device.add(device) }
  }
}

pub data ShareIndexes { alternative: store.Index<Text> }

pub ShareIndexes is store.Indexes<Text, Shares> {
  fn add_keys(edit self, _id: Text, shares: Shares) {
    claim every id: Text {
      @alternative.has(id)
        == ((old @alternative).has(id) or (shares.get(id) is some(share) and share > 0))
    }

    for alternative, share in shares {
      if share > 0 { @alternative.add(alternative) }
    }
  }
}

// By store, the listings that a case proposes to drop, is dropping or has removed, and those of
// them that it hasn't removed yet.
pub data ListingIndexes { in_a_case: store.Index<Text>, in_an_open_case: store.Index<Text> }

pub ListingIndexes is store.Indexes<(Text, Text), Listing> {
  fn add_keys(edit self, key: (Text, Text), listing: Listing) {
    if listing.fate is not :staying { @in_a_case.add(key.0) }
    if listing.fate is :proposed(_) | :leaving(_) { @in_an_open_case.add(key.0) }
  }
}

pub type State {
  pub jobs: store.Table<Text, Job> = store.Table(),  // by account id
  pub stores: store.Table<Text, Store> = store.Table(),
  pub needs: store.Table<Text, Need> = store.Table(),
  pub products: store.Table<Text, Product, store.InMemory, ProductIndexes> = store.Table(),
  // by product
  pub shares: store.Table<Text, Shares, store.InMemory, ShareIndexes> = store.Table(),
  // by store and product
  pub listings: store.Table<(Text, Text), Listing, store.InMemory, ListingIndexes> = store.Table(),
  pub cases: store.Table<Text, Case> = store.Table(),

  // These are apart from their cases, since each step reads and saves a whole case.
  // By case. An older one has none until its first amendment.
  pub line_areas: store.Table<Text, CaseAreas> = store.Table(),
  // By case and number, once the case has been amended.
  pub revisions: store.Table<(Text, Int), Revision> = store.Table(),
}

pub State is store.Tables

// For an id that came from a listing or from shares, which only name products that exist.
pub fn State.product(self, id: Str) -> Product {
  @products.get(id) else panic("a product is never deleted")
}

pub fn State.price_of(self, id: Str) -> Price {
  @products.read(id, product => product.price) else panic("a product is never deleted")
}

// For a line of a case, which can only name a listing that exists.
pub fn State.listing(self, line: Line) -> Listing {
  @listings.get(line.key()) else panic("a listing is never deleted")
}

pub fn State.areas_in(self, case_id: Str) -> CaseAreas { @line_areas.get(case_id) else Map() }

pub fn State.areas_today(self, line: Line) -> LineAreas? {
  category = try @products.read(line.product, product => product.category)
  LineAreas { category, region: try @stores.read(line.store, place => place.region) }
}

pub fn State.is_essential(self, need: Str) -> Bool { @needs.get(need)?.is_essential == true }

// Whether the store sells the product, and still would if these cases were approved.
pub fn State.survives(self, store_id: Str, product: Str, case_ids: [Str]) -> Bool {
  // The claims about essential needs call this too, so only this would notice a slip in it.
  claim result
    == (@listings.row((store_id, product))?.fate is some(fate)
      and (fate is :staying or (fate is :proposed(id) and not case_ids.has(id))))

  @listings.get((store_id, product)) is some(listing) and listing.fate.survives(case_ids)
}

// The first admin's role. Each later one has a higher role.
pub const admin_role = 1

pub const database = saved_state.Database<State>.new()

pub State is saved_state.Stored {
  keeps_members = true

  fn rules(before: State, after: State, edit tx: Tx) {
    // A new table won't compile until it's listed here. Give it a rule, or write `name: _`.
    State { jobs, stores, needs, products, shares, listings, cases, line_areas, revisions } = after

    only_admins = jobs.all_changes(before.jobs, (_, _, _) => tx.role >= admin_role)
    tx.guard_rule("only an admin gives out jobs", only_admins)

    is_steward = before.jobs.get(tx.user_id)?.role == :steward
    only_stewards = stores.all_changes(before.stores, (id, _, _) => is_steward and stores.has(id))
      and needs.all_changes(before.needs, (id, _, _) => is_steward and needs.has(id))
      and products.all_changes(before.products, (id, _, _) => is_steward and products.has(id))
      and shares.all_changes(before.shares, (id, _, _) => is_steward and shares.has(id))
    tx.guard_rule("only a steward edits the catalog, and nothing in it is deleted", only_stewards)

    listings_are_known = listings.all_changes(before.listings, (key, _, _) => {
      listings.has(key) and stores.has(key.0) and products.has(key.1)
    })

    tx.guard_rule("a listing has a store and a product, and is never deleted", listings_are_known)

    stages_in_order = cases.all_changes(before.cases, (_, earlier, later) => {
      is_step(earlier, later) or is_amendment(earlier, later) or is_hand_over(earlier, later)
    })

    kept_stages_in_order = tx.keeps_rule("a case goes through its stages in order", stages_in_order)
    proved require kept_stages_in_order

    authors_agree = cases.all_changes(before.cases, (_, earlier, later) => {
      (some(was), some(case)) = (earlier, later) else return true
      was.author == case.author
        or ((tx.user_id == was.author or tx.role >= admin_role)
          and shows_hand_over(was, case, tx.user_id))
    })

    kept_authors_agreeing = tx.keeps_rule(
      "only its author or an admin hands a case over, and its history shows it",
      authors_agree,
    )
    proved require kept_authors_agreeing

    approvers_apart = cases.all_changes(before.cases, (_, earlier, later) => {
      (some(was), some(case)) = (earlier, later) else return true
      was.author == case.author or case.reviews.all(review => review.approved_by != case.author)
    })

    kept_approvers_apart =
      tx.keeps_rule("no case is handed to someone whose approval stands on it", approvers_apart)
    proved require kept_approvers_apart

    // The rules on approvals and accepting gaps read these, to tell whose proposal a case is.
    records_kept = cases.all_changes(before.cases, (_, earlier, later) => {
      case = later else return true
      was = earlier else return case.author == tx.user_id and case.was_proposed_by(tx.user_id)
      case.history.first_items(was.history.size) == was.history
        and case.amenders.has_all(was.amenders)
    })

    kept_records =
      tx.keeps_rule("a case records who proposed it, and never forgets who did what", records_kept)
    proved require kept_records

    asks_everyone = cases.all_changes(before.cases, (id, earlier, later) => {
      case = later else return true
      earlier is not none or after.asks_every_manager(case, after.areas_in(id))
    })

    kept_asking_everyone = tx.keeps_rule(
      "a new case asks for a review of supply, and of each category and region",
      asks_everyone,
    )
    proved require kept_asking_everyone

    areas_kept = cases.all_changes(before.cases, (id, earlier, later) => {
      (some(was), some(case)) = (earlier, later) else return true
      was.revision == case.revision
        or after.keeps_areas(was, before.areas_in(id), case, after.areas_in(id))
    })
      and line_areas.all_changes(before.line_areas, (id, _, _) => {
        before.cases.read(id, case => case.revision) != cases.read(id, case => case.revision)
      })

    kept_areas = tx.keeps_rule("a line keeps the areas that it had on joining", areas_kept)
    proved require kept_areas

    lines_reviewed = cases.all_changes(before.cases, (id, earlier, later) => {
      (some(was), some(case)) = (earlier, later) else return true
      was.revision == case.revision
        or case.stage is not :in_review
        or has_each_line_reviewed(was, case, after.areas_in(id))
    })

    kept_lines_reviewed = tx.keeps_rule(
      "an amended case asks for each line's reviews, and afresh for a new line",
      lines_reviewed,
    )
    proved require kept_lines_reviewed

    tx.guard_rule("a revision never changes", revisions.all_old_rows(before.revisions, _ => false))

    // This rule, and those on essentials, refills and rivals, are for a case that moves on. One
    // that stays at a later stage keeps its reviews and only loses lines, which nothing holds up.
    fully_reviewed = cases.all_changes(before.cases, (_, earlier, later) => {
      case = later else return true
      case.stage is not :approved
        or earlier?.stage == case.stage
        or case.reviews.all(review => review.approved_by is not none)
    })

    kept_fully_reviewed = tx.keeps_rule("a case needs every approval", fully_reviewed)
    proved require kept_fully_reviewed

    given_by_their_managers = cases.all_changes(before.cases, (_, earlier, later) => {
      case = later else return true
      was = earlier else return case.reviews.all(review => review.approved_by is none)
      if was.revision != case.revision { return gives_no_approval(was.reviews, case.reviews) }
      before.may_edit_reviews(tx.user_id, was, case.reviews)
    })

    kept_managers_own = tx.keeps_rule(
      "only a review's own manager approves it, and never its author or another who wrote it",
      given_by_their_managers,
    )
    proved require kept_managers_own

    essentials_kept = cases.all_changes(before.cases, (id, earlier, later) => {
      case = later else return true
      case.stage is not :approved
        or earlier?.stage == case.stage
        or essentials.gaps(after, id, case.proposal.lines).is_empty()
    })

    kept_essentials = tx.keeps_rule(
      "no approval takes a store's last product for an essential need",
      essentials_kept,
    )
    proved require kept_essentials

    gaps_accepted = cases.all_changes(before.cases, (id, earlier, later) => {
      case = later else return true
      not case.stage.has_gone_ahead()
        or earlier?.stage == case.stage
        or refills.new_gaps(after, id, case, time.date(tx.now)).is_empty()
    })

    kept_gaps_accepted = tx.keeps_rule(
      "no case is approved or carried out with a refill gap that it hasn't accepted",
      gaps_accepted,
    )
    proved require kept_gaps_accepted

    managers_accept = cases.all_changes(before.cases, (_, earlier, later) => {
      case = later else return true
      was = earlier else return case.accepted_gaps.is_empty()
      was.accepted_gaps == case.accepted_gaps
        or (case.stage.has_gone_ahead() and before.is_manager_of(tx.user_id, case))
    })

    tx.guard_rule("only a case's manager accepts a refill gap, as it goes ahead", managers_accept)

    others_accept = cases.all_changes(before.cases, (_, earlier, later) => {
      (some(was), some(case)) = (earlier, later) else return true
      was.accepted_gaps == case.accepted_gaps or not was.is_proposal_of(tx.user_id)
    })

    kept_others_accepting =
      tx.keeps_rule("nobody accepts a refill gap in their own proposal", others_accept)
    proved require kept_others_accepting

    rivals_wait = cases.all_changes(before.cases, (id, earlier, later) => {
      case = later else return true
      case.stage is not :approved
        or earlier?.stage == case.stage
        or reliance.is_free_of_approved_rivals(after, id, case.proposal.lines)
    })

    kept_rivals_waiting = tx.keeps_rule(
      "no case is approved while it and an approved one rely on each other",
      rivals_wait,
    )
    proved require kept_rivals_waiting

    // Both tables say what is leaving, so a change to either has to agree with the other.
    var moved = Set<(Text, Text)>(), released = Set<(Text, Text)>()
    _ = cases.all_changes(before.cases, (_, earlier, later) => {
      if later is some(case) and moves_listings(earlier, case) {
        moved.extend(case.proposal.lines.map(line => line.key()))
        if earlier is some(was) and was.revision != case.revision {
          kept = Set.of(case.proposal.lines)
          released.extend(was.proposal.lines.filter(it => not kept.has(it)).map(it => it.key()))
        }
      }

      true
    })

    fates_match = listings.all_changes(before.listings, (key, earlier, later) => {
      (was, fate) = (earlier?.fate else :staying, later?.fate else :staying)
      was == fate or released.has(key) or (moved.has(key) and after.case_gives(was.case_id(), fate))
    })
      and cases.all_changes(before.cases, (id, earlier, later) => {
        later is some(case) and (not moves_listings(earlier, case) or after.lines_match(id, case))
      })
      and released.all(key => listings.get(key)?.fate == :staying)

    tx.guard_rule("a listing's fate follows its case's stage", fates_match)
  }
}

// A case starts in review and is never deleted. A step leaves what's proposed as it is, and a
// closed case takes none.
pub fn is_step(earlier: Case?, later: Case?) -> Bool {
  case = later else return false
  was = earlier else return case.stage is :in_review
  was.proposal == case.proposal
    and was.author == case.author
    and was.revision == case.revision
    and (may_follow(was.stage, case.stage)
      or (was.stage is :in_review and case.stage is :in_review))
}

// An amendment makes the next revision, and neither moves the case on nor accepts a gap.
pub fn is_amendment(earlier: Case?, later: Case?) -> Bool {
  (some(was), some(case)) = (earlier, later) else return false
  was.revision < case.revision
    and case.revision - 1 == was.revision
    and was.stage == case.stage
    and was.author == case.author
    and was.proposal.title == case.proposal.title
    and was.accepted_gaps == case.accepted_gaps
    and match case.stage {
      :in_review => true
      :approved | :orders_stopped | :selling_down => only_loses_lines(was, case)
      :removed | :rejected | :withdrawn => false
    }
}

// A hand-over changes only the author and the history, and only of an open case.
pub fn is_hand_over(earlier: Case?, later: Case?) -> Bool {
  (some(was), some(case)) = (earlier, later) else return false
  was.author != case.author
    and was.stage is not :removed | :rejected | :withdrawn
    and case == Case { ..was, author: case.author, history: case.history }
}

fn shows_hand_over(was: Case, case: Case, caller: Str) -> Bool {
  case.history.size == was.history.size + 1
    and case.history.last() is some(event)
    and event.action is :handed_over
    and event.by == caller
    and event.to == case.author
}

fn only_loses_lines(was: Case, case: Case) -> Bool {
  had = Set.of(was.proposal.lines)
  case.proposal.lines.all(line => had.has(line))
    and case.proposal.sell_down_days == was.proposal.sell_down_days
    and case.reviews == was.reviews
}

// A line takes today's areas if it's new to the case, or was saved without any.
pub fn State.keeps_areas(
  self,
  was: Case,
  old_areas: CaseAreas,
  case: Case,
  line_areas: CaseAreas,
) -> Bool {
  had = Set.of(was.proposal.lines)
  case.proposal.lines.all(line => {
    known = if had.has(line) { old_areas.get(line) } else { none }
    line_areas.get(line) == (known else @areas_today(line))
  })
}

// No approval from before a line joined can count for it, since its own reviews are all still owed.
pub fn has_each_line_reviewed(was: Case, case: Case, line_areas: CaseAreas) -> Bool {
  claim result == every line in case.proposal.lines {
    line_areas.get(line) is some(areas) and every review: Review {
      if areas.reviews().has(review) {
        case.reviews.any(it => it.unapproved() == review)
          and (was.proposal.lines.has(line) or case.reviews.has(review))
      }
    }
  }

  had = Set.of(was.proposal.lines)
  asked = Set.of(case.reviews.map(review => review.unapproved()))
  owed = Set.of(case.reviews.filter(review => review.approved_by is none))
  case.proposal.lines.all(line => {
    line_areas.get(line) is some(areas)
      and areas.reviews().all(review => asked.has(review) and (had.has(line) or owed.has(review)))
  })
}

pub fn gives_no_approval(earlier: [Review], later: [Review]) -> Bool {
  given = Set.of(earlier)
  later.all(review => review.approved_by is none or given.has(review))
}

pub fn State.asks_every_manager(self, case: Case, line_areas: CaseAreas) -> Bool {
  asked = Set.of(case.reviews)
  asked.has(Review { role: :supply_manager }) and case.proposal.lines.all(line => {
    @products.read(line.product, it => it.category) is some(category)
      and asked.has(Review { role: :category_manager, area: category })
      and @stores.get(line.store) is some(place)
      and asked.has(Review { role: :regional_manager, area: place.region })
      and line_areas.get(line) == LineAreas { category, region: place.region }
  })
}

// A step never changes which reviews a case needs. An approval may be cleared, or given by the
// caller if it's theirs to give.
pub fn State.may_edit_reviews(self, caller: Str, case: Case, reviews: [Review]) -> Bool {
  is_own = case.is_proposal_of(caller)
  case.reviews.size == reviews.size and every at in 0..reviews.size {
    @may_edit_review(caller, is_own, case.reviews[at], reviews[at])
  }
}

pub fn State.may_edit_review(self, caller: Str, is_own: Bool, was: Review, review: Review) -> Bool {
  is_callers = review.approved_by == caller
    and not is_own
    and @jobs.get(caller) is some(job)
    and access.gives_review(job, review)
  (was.role, was.area) == (review.role, review.area)
    and (review.approved_by is none or review.approved_by == was.approved_by or is_callers)
}

fn State.is_manager_of(self, caller: Str, case: Case) -> Bool {
  caller != case.author
    and @jobs.get(caller) is some(job)
    and case.reviews.any(review => access.gives_review(job, review))
}

fn moves_listings(earlier: Case?, case: Case) -> Bool {
  earlier?.stage != case.stage or earlier?.revision != case.revision
}

// Whether this case, if there is one, is at a stage that gives its listings this fate.
fn State.case_gives(self, case_id: Text?, fate: Fate) -> Bool {
  id = case_id else return true
  @cases.read(id, case => case.stage.fate(id)) == fate
}

fn State.lines_match(self, id: Str, case: Case) -> Bool {
  case.proposal.lines.all(line => @listings.get(line.key())?.fate == case.stage.fate(id))
}
