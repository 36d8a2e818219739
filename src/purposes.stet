// What a store may have to keep a product for: to meet a need, or as a device's refill.
import server/store
import ./catalog { Product }
import ./state { ProductIndexes, State }

pub type Purpose = need(Text) | refill_for(Text)

pub fn Purpose.suits(self, id: Str, product: Product) -> Bool {
  match self {
    :need(need) => product.needs.has(need)
    :refill_for(device) => id != device and product.refill_for.has(device)
  }
}

// The catalog's products that may suit the purpose, in the order of their ids.
pub inline fn Purpose.products(
  self,
  state: State,
) -> store.Iter<Text, Product, store.InMemory, store.ByIndex<Text>> {
  state.products.all_with_key(it => @index(it), @key())
}

// How many of those there are, without going through them.
pub fn Purpose.product_count(self, state: State) -> Int {
  state.products.count_by(it => @index(it), @key())
}

fn Purpose.index(self, indexes: ProductIndexes) -> store.Index<Text> {
  match self {
    :need(_) => indexes.need
    :refill_for(_) => indexes.device
  }
}

fn Purpose.key(self) -> Str {
  match self {
    :need(id) | :refill_for(id) => id
  }
}
