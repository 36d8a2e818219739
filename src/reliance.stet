// Finds the open cases that count on each other's products staying.
import json { Json }
import ./cases { Case }
import ./demand
import ./essentials
import ./state { State }

// Another case, and one of its products that shows how the two are linked. If there's no `need`,
// the link is that shoppers would switch between them.
pub data Link { case: Text, store: Text, product: Text, need: Text? = none }
pub Link is Json

// Each is by the other case's id.
pub data Links { relies_on: Map<Text, Link> = Map(), relied_on_by: Map<Text, Link> = Map() }

// The cases that this one relies on, and that rely on it in turn.
pub fn Links.conflicts(self) -> List<Text> { @relies_on.keys().filter(id => @relied_on_by.has(id)) }

pub fn links(state: State, id: Str, case: Case) -> Links {
  var found = Links {}
  for store, products in cases.products_by_store(case.proposal.lines) {
    add_links(state, store, demand.alternatives(state, store, products), edit found.relies_on)
    add_links(state, store, demand.sources(state, store, products), edit found.relied_on_by)
  }

  if case.stage is :in_review {
    for link in essential_links(state, id, case) {
      found.relies_on[link.case] = link
      found.relied_on_by[link.case] = link
    }
  }

  found
}

fn add_links(state: State, store: Str, products: [Text], edit found: Map<Text, Link>) {
  for product in products {
    if state.listings.get((store, product))?.fate is some(:proposed(other) | :leaving(other))
        and not found.has(other) {
      found[other] = Link { case: other, store, product }
    }
  }
}

// The cases in review that, together with this one, have all that a store has for an essential
// need.
fn essential_links(state: State, id: Str, case: Case) -> List<Link> {
  essentials.at_stake(state, case.proposal.lines).filter_map(wanted => {
    product = try essentials.survivor_for(state, wanted, [id])
    other = try state.listings.get((wanted.store, product))?.fate.case_id()
    if essentials.survivor_for(state, wanted, [id, other]) is not none { return none }
    Link { case: other, store: wanted.store, product, need: wanted.need }
  })
}
