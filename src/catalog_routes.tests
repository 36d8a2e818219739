import ./samples { stock }

test "a product that older data names as its own refill can still get a new price" {
  var state = State {}
  stock(edit state, "printer", :staying)
  expect state.products.update("printer", product => { product.refill_for = Set.of(["printer"]) })
  was = state.product("printer")
  body = ProductBody {
    name: was.name,
    category: was.category,
    price: 9,
    cost: was.cost,
    needs: Set(),
  }

  save_product(edit state, "printer", body)
  expect state.product("printer") == Product { ..was, price: 9 }
}
