// Finds the open cases that count on each other's products staying.
import json { Json }
import time { Date }
import ./cases { Case, has_line, Line }
import ./essentials
import ./purposes { Purpose }
import ./refills
import ./state { State }
import ./survivors { Finder, has_survivor, is_live }
import ./switches { might_try, Search }

// Another case, and one of its products that shows how the two are linked. If there's no `need`
// or `device`, the link is that shoppers would switch between them.
pub data Link { case: Text, store: Text, product: Text, need: Text? = none, device: Text? = none }
pub Link is Json

// Each is by the other case's id.
pub data Links { relies_on: Map<Text, Link> = Map(), relied_on_by: Map<Text, Link> = Map() }

// The cases that this one relies on, and that rely on it in turn.
pub fn Links.conflicts(self) -> List<Text> {
  claim every id: Text {
    result.has(id) == (@relies_on.has(id) and @relied_on_by.has(id))
  }

  @relies_on.keys().filter(id => @relied_on_by.has(id))
}

// The case is dropping the product from the store, or proposes to, and hasn't removed it yet.
pub spec fn drops(state: State, case_id: Str, store: Str, product: Str) -> Bool {
  state.listings.row((store, product))?.fate is some(:proposed(id) | :leaving(id)) and id == case_id
}

// The shoppers of one of these lines might try a product that the case `other` drops.
pub spec fn relies_on(state: State, lines: [Line], other: Str) -> Bool {
  any store: Text { relies_in(state, lines, other, store) }
}

pub spec fn relies_in(state: State, lines: [Line], other: Str, store: Str) -> Bool {
  any ours: Text, theirs: Text {
    are_opposite(state, lines, other, store, ours, theirs) and might_try(state, store, ours, theirs)
  }
}

// The shoppers of a product that the case `other` drops might try one of these lines.
pub spec fn is_relied_on_by(state: State, lines: [Line], other: Str) -> Bool {
  any store: Text { is_relied_on_in(state, lines, other, store) }
}

pub spec fn is_relied_on_in(state: State, lines: [Line], other: Str, store: Str) -> Bool {
  any ours: Text, theirs: Text {
    are_opposite(state, lines, other, store, ours, theirs) and might_try(state, store, theirs, ours)
  }
}

// In this store, these lines drop `ours`, and the case `other` drops `theirs`.
pub spec fn are_opposite(
  state: State,
  lines: [Line],
  other: Str,
  store: Str,
  ours: Str,
  theirs: Str,
) -> Bool {
  has_line(lines, store, ours)
    and not has_line(lines, store, theirs)
    and drops(state, other, store, theirs)
}

// The case `id` drops a live product for an essential need, or a live refill that's still needed.
// It leaves the store another, but not if `other` goes ahead too.
pub spec fn shares_a_purpose(
  state: State,
  id: Str,
  lines: [Line],
  today: Date,
  other: Str,
) -> Bool {
  any store: Text, purpose: Purpose {
    drops_a_live_product_for(state, lines, today, store, purpose)
      and hangs_on(state, id, store, purpose, other)
  }
}

pub spec fn drops_a_live_product_for(
  state: State,
  lines: [Line],
  today: Date,
  store: Str,
  purpose: Purpose,
) -> Bool {
  any line in lines {
    line.store == store and is_live(state, store, line.product) and match purpose {
      :need(need) =>
        essentials.is_essential(state, need) and essentials.meets(state, line.product, need)
      :refill_for(device) => refills.is_refill_for(state, line.product, device)
        and refills.is_recent(state, store, device, today)
    }
  }
}

pub spec fn hangs_on(state: State, id: Str, store: Str, purpose: Purpose, other: Str) -> Bool {
  has_survivor(state, store, purpose, [id]) and not has_survivor(state, store, purpose, [id, other])
}

// These lines and the case `other` each rely on the other's products staying.
pub spec fn are_rivals(state: State, lines: [Line], other: Str) -> Bool {
  relies_on(state, lines, other) and is_relied_on_by(state, lines, other)
}

// The case `id`, which has these lines, has a rival that's approved and not yet finished.
pub spec fn has_approved_rival(state: State, id: Str, lines: [Line]) -> Bool {
  any other: Text {
    other != id
      and state.cases.row(other)?.stage is some(:approved | :orders_stopped | :selling_down)
      and are_rivals(state, lines, other)
  }
}

pub fn is_free_of_approved_rivals(state: State, id: Str, lines: [Line]) -> Bool {
  claim result == not has_approved_rival(state, id, lines)

  shopper_links(state, lines).conflicts().all(other => {
    other == id
      or state.cases.read(other, case => case.stage)
        is not some(:approved | :orders_stopped | :selling_down)
  })
}

pub fn links(state: State, id: Str, case: Case, today: Date) -> Links {
  spec lines = case.proposal.lines
  claim every other: Text {
    result.relies_on.has(other)
      == (relies_on(state, lines, other)
        or (case.stage is :in_review and shares_a_purpose(state, id, lines, today, other)))
  }

  claim every other: Text {
    result.relied_on_by.has(other)
      == ((case.stage is not :removed and is_relied_on_by(state, lines, other))
        or (case.stage is :in_review and shares_a_purpose(state, id, lines, today, other)))
  }

  var found = shopper_links(state, case.proposal.lines)

  // Nothing counts on a product that has already been removed.
  if case.stage is :removed { found.relied_on_by.clear() }
  if case.stage is :in_review {
    for link in purpose_links(state, id, case.proposal.lines, today) {
      found.relies_on[link.case] = link
      found.relied_on_by[link.case] = link
    }
  }

  found
}

fn shopper_links(state: State, lines: [Line]) -> Links {
  claim every other: Text {
    result.relies_on.has(other) == relies_on(state, lines, other)
  }

  claim every other: Text {
    result.relied_on_by.has(other) == is_relied_on_by(state, lines, other)
  }

  var found = Links {}, search = Search()
  by_store = cases.products_by_store(lines)
  for store, products in by_store {
    invariant search.is_true_of(state)
    invariant every other: Text {
      found.relies_on.has(other) == any done: Text {
        by_store.has(done) and not _rest.has(done) and relies_in(state, lines, other, done)
      }
    }

    invariant every other: Text {
      found.relied_on_by.has(other) == any done: Text {
        by_store.has(done) and not _rest.has(done) and is_relied_on_in(state, lines, other, done)
      }
    }

    alternatives = search.alternatives(state, store, products)
    sources = search.sources(state, store, products)
    proof are_the_linked(state, lines, store, products, alternatives, sources)
    add_links(state, store, alternatives, edit found.relies_on)
    add_links(state, store, sources, edit found.relied_on_by)
  }

  found
}

// What the two searches find in a store belongs to just the cases that are linked there.
proof fn are_the_linked(
  state: State,
  lines: [Line],
  store: Str,
  products: [Text],
  alternatives: [Text],
  sources: [Text],
) {
  require every product: Text { products.has(product) == has_line(lines, store, product) }
  require switches.are_alternatives(state, store, products, alternatives)
  require switches.are_sources(state, store, products, sources)
  claim every other: Text {
    relies_in(state, lines, other, store)
      == any product in alternatives { drops(state, other, store, product) }
  }

  claim every other: Text {
    is_relied_on_in(state, lines, other, store)
      == any product in sources { drops(state, other, store, product) }
  }
}

fn add_links(state: State, store: Str, products: [Text], edit found: Map<Text, Link>) {
  claim every other: Text {
    found.has(other)
      == ((old found).has(other) or any product in products { drops(state, other, store, product) })
  }

  for product in products {
    if state.listings.get((store, product))?.fate is some(:proposed(other) | :leaving(other))
        and not found.has(other) {
      found[other] = Link { case: other, store, product }
    }
  }
}

// The cases in review that, together with this one, have all of a store's live products for an
// essential need or a recently sold device.
fn purpose_links(state: State, id: Str, lines: [Line], today: Date) -> List<Link> {
  claim every other: Text {
    result.any(link => link.case == other) == shares_a_purpose(state, id, lines, today, other)
  }

  var found = List<Link>(), finder = Finder()
  wanted = purposes_of_live_lines(state, lines, today)
  for (store, purpose) in wanted {
    invariant finder.is_true_of(state)
    invariant every other: Text {
      found.any(link => link.case == other) == any place: Text, done: Purpose {
        wanted.has((place, done))
          and not _rest.has((place, done))
          and hangs_on(state, id, place, done, other)
      }
    }

    if purpose_link(state, id, store, purpose, edit finder) is some(link) { found.push(link) }
  }

  found
}

// The needs and devices that are at stake in each store, leaving out the lines whose listings are
// dead. Nobody counts on one of those, so it links no cases.
fn purposes_of_live_lines(state: State, lines: [Line], today: Date) -> Set<(Text, Purpose)> {
  claim every store: Text, purpose: Purpose {
    result.has((store, purpose)) == drops_a_live_product_for(state, lines, today, store, purpose)
  }

  live = lines.filter(line => state.listings.get(line.key()) is some(it) and it.is_live())
  needs =
    essentials.needs_at_stake(state, live).keys().map(it => (copy it.store, Purpose.need(it.need)))
  prove every store: Text, purpose: Purpose {
    needs.has((store, purpose))
      == (purpose is :need(need) and essentials.is_at_stake(state, live, store, need))
  }

  devices =
    refills.devices_at_stake(state, live, today).map(it => (copy it.0, Purpose.refill_for(it.1)))
  prove every store: Text, purpose: Purpose {
    devices.has((store, purpose))
      == (purpose is :refill_for(device) and refills.is_at_stake(state, live, today, store, device))
  }

  Set.of(needs + devices)
}

fn purpose_link(state: State, id: Str, store: Str, purpose: Purpose, edit finder: Finder) -> Link? {
  proved require finder.is_true_of(state)
  claim finder.is_true_of(state)
  claim every other: Text {
    (result?.case == other) == hangs_on(state, id, store, purpose, other)
  }

  product = try finder.find(state, store, purpose, [id])
  other = try state.listings.get((store, product))?.fate.case_id()
  if finder.find(state, store, purpose, [id, other]) is not none { return none }
  match purpose {
    :need(need) => Link { case: other, store, product, need }
    :refill_for(device) => Link { case: other, store, product, device }
  }
}

// Approving a case gives it no new rival. A shopper who now goes on past one of its products was
// already counted, as one of that product's own.
pub proof fn own_fates_are_ignored(before: State, after: State, lines: [Line], other: Str) {
  require identical(before.shares, after.shares)
  require every store: Text, product: Text {
    has_line(lines, store, product)
      or before.listings.row((store, product)) == after.listings.row((store, product))
  }

  claim if relies_on(after, lines, other) { relies_on(before, lines, other) }
  claim if is_relied_on_by(after, lines, other) { is_relied_on_by(before, lines, other) }
}
