// Helpers that build a State directly, for tests of the calculations.
import ./catalog { Code, Fate, Listing, Product, Share, Shares, Units }
import ./state { State }

// Lists a product in Leeds. If the product is new, it sells for 2.00 and costs 1.00.
pub fn stock(edit state: State, product: Str, fate: Fate, yearly_units: Units = 100) {
  if not state.products.has(product) {
    row = Product { name: "A product", category: "drinks", price: 2, cost: 1, needs: Set() }
    state.products.put(product, row)
  }

  state.listings.put(("leeds", product), Listing { yearly_units, stock: 0, fate })
}

pub fn switch(edit state: State, product: Str, shares: [(Code, Share)]) {
  state.shares.put(product, Shares(Map.of_pairs(shares)))
}
