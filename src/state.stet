// The stored data. The rules that every change to it has to follow are in rules.stet.
import server/saved_state { Tx }
import server/store
import ./cases { Case, CaseAreas, Line, LineAreas, Revision }
import ./catalog { Listing, Need, Price, Product, Shares, Store }
import ./people { Job }
import ./rules

pub data ProductIndexes { need: store.Index<Text>, device: store.Index<Text> }

pub ProductIndexes is store.Indexes<Text, Product> {
  fn add_keys(edit self, _id: Text, product: Product) {
    claim every need: Text {
      @need.has(need) == ((old @need).has(need) or product.needs.has(need))
    }

    claim every device: Text {
      @device.has(device) == ((old @device).has(device) or product.refill_for.has(device))
    }

    for need in product.needs { @need.add(need) }
    for device in product.refill_for { @device.add(device) }
  }
}

pub data ShareIndexes { alternative: store.Index<Text> }

pub ShareIndexes is store.Indexes<Text, Shares> {
  fn add_keys(edit self, _id: Text, shares: Shares) {
    claim every id: Text {
      @alternative.has(id)
        == ((old @alternative).has(id) or (shares.get(id) is some(share) and share > 0))
    }

    for alternative, share in shares {
      if share > 0 { @alternative.add(alternative) }
    }
  }
}

// By store, the listings that a case proposes to drop, is dropping or has removed, and those of
// them that it hasn't removed yet.
pub data ListingIndexes { in_a_case: store.Index<Text>, in_an_open_case: store.Index<Text> }

pub ListingIndexes is store.Indexes<(Text, Text), Listing> {
  fn add_keys(edit self, key: (Text, Text), listing: Listing) {
    if listing.fate is not :staying { @in_a_case.add(key.0) }
    if listing.fate is :proposed(_) | :leaving(_) { @in_an_open_case.add(key.0) }
  }
}

pub type State {
  pub jobs: store.Table<Text, Job> = store.Table(),  // by account id
  pub stores: store.Table<Text, Store> = store.Table(),
  pub needs: store.Table<Text, Need> = store.Table(),
  pub products: store.Table<Text, Product, store.InMemory, ProductIndexes> = store.Table(),
  // by product
  pub shares: store.Table<Text, Shares, store.InMemory, ShareIndexes> = store.Table(),
  // by store and product
  pub listings: store.Table<(Text, Text), Listing, store.InMemory, ListingIndexes> = store.Table(),
  pub cases: store.Table<Text, Case> = store.Table(),

  // These are apart from their cases, since each step reads and saves a whole case.
  // By case. An older one has none until its first amendment.
  pub line_areas: store.Table<Text, CaseAreas> = store.Table(),
  // By case and number, once the case has been amended.
  pub revisions: store.Table<(Text, Int), Revision> = store.Table(),
}

pub State is store.Tables

// For an id that came from a listing or from shares, which only name products that exist.
pub fn State.product(self, id: Str) -> Product {
  @products.get(id) else panic("a product is never deleted")
}

pub fn State.price_of(self, id: Str) -> Price {
  @products.read(id, product => product.price) else panic("a product is never deleted")
}

// For a line of a case, which can only name a listing that exists.
pub fn State.listing(self, line: Line) -> Listing {
  @listings.get(line.key()) else panic("a listing is never deleted")
}

pub fn State.areas_in(self, case_id: Str) -> CaseAreas { @line_areas.get(case_id) else Map() }

pub fn State.areas_today(self, line: Line) -> LineAreas? {
  category = try @products.read(line.product, product => product.category)
  LineAreas { category, region: try @stores.read(line.store, place => place.region) }
}

pub fn State.is_essential(self, need: Str) -> Bool { @needs.get(need)?.is_essential == true }

// Whether the store sells the product, and still would if these cases were approved.
pub fn State.survives(self, store_id: Str, product: Str, case_ids: [Str]) -> Bool {
  // The claims about essential needs call this too, so only this would notice a slip in it.
  claim result
    == (@listings.row((store_id, product))?.fate is some(fate)
      and (fate is :staying or (fate is :proposed(id) and not case_ids.has(id))))

  @listings.get((store_id, product)) is some(listing) and listing.fate.survives(case_ids)
}

// The first admin's role. Each later one has a higher role.
pub const admin_role = 1

pub const database = saved_state.Database<State>.new()

pub State is saved_state.Stored {
  keeps_members = true

  fn rules(before: State, after: State, edit tx: Tx) {
    // A new table won't compile until it's listed here. Give it a rule, if it needs one.
    State {
      jobs: _,
      stores: _,
      needs: _,
      products: _,
      shares: _,
      listings: _,
      cases: _,
      line_areas: _,
      revisions: _,
    } = after

    rules.on_jobs_and_catalog(before, after, edit tx)

    // Keep a `proved require` here. Without one, those in the groups aren't passed on to the
    // routes.
    kept_stages_in_order = tx.keeps_rule(
      "a case goes through its stages in order",
      rules.stages_are_in_order(before, after),
    )
    proved require kept_stages_in_order

    rules.on_history(before, after, edit tx)
    rules.on_hand_overs(before, after, edit tx)
    rules.on_needed_reviews(before, after, edit tx)
    rules.on_approvals(before, after, edit tx)
    rules.on_refill_gaps(before, after, edit tx)
    rules.on_fates(before, after, edit tx)
  }
}
