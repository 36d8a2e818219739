import ./catalog { Fate }
import ./samples { stock }

fn date(text: Str) -> Date { Date.read(text) else panic("that's a date") }

fn add_refill(edit state: State, refill: Str, fate: Fate) {
  stock(edit state, refill, fate)
  expect state.products.update(refill, product => { product.refill_for = Set.of(["printer"]) })
}

// The case "x" drops the ink for a printer, which Leeds last sold on 1 January.
fn shop(printer: Fate = :staying) -> State {
  var state = State {}
  stock(edit state, "printer", printer)
  expect state.products.update("printer", product => { product.refill_days = 30 })
  expect state.listings.update(("leeds", "printer"), it => { it.last_sold = date("2027-01-01") })
  add_refill(edit state, "ink", :proposed("x"))
  state
}

fn gaps_on(state: State, day: Str, store: Str = "leeds") -> List<RefillGap> {
  gaps(state, "x", [Line { store, product: "ink" }], date(day))
}

test "a refill is needed through the device's last day, even if the device is gone" {
  state = shop(each(Fate.staying, :proposed("x"), :removed("y")))
  needed_until = date("2027-01-31")
  expect gaps_on(state, "2027-01-31")
    == [RefillGap { store: "leeds", refill: "ink", device: "printer", needed_until }]
  expect gaps_on(state, "2027-02-01").is_empty()
}

test "a store that hasn't sold the device needs no refill" {
  var state = shop()
  expect gaps_on(state, "2027-01-02", "bath").is_empty()
  stock(edit state, "printer", :staying, yearly_units: 0)
  expect gaps_on(state, "2027-01-02").is_empty()
}

test "one yearly unit and no date is a sale today, even if the device is gone" {
  var state = shop()
  stock(edit state, "printer", each(Fate.staying, :proposed("x"), :removed("y")), yearly_units: 1)
  expect gaps_on(state, "2031-01-01").map(gap => gap.needed_until) == [date("2031-01-31")]
}

test "another refill is enough, unless it's leaving too" {
  (fate, gap_count) =
    each((Fate.staying, 0), (:proposed("y"), 0), (:proposed("x"), 1), (:leaving("y"), 1))
  var state = shop()
  add_refill(edit state, "other_ink", fate)
  expect gaps_on(state, "2027-01-02").size == gap_count
}

test "a device that was saved as its own refill doesn't count as one" {
  var state = shop()
  expect state.products.update("printer", product => { product.refill_for = Set.of(["printer"]) })
  expect gaps_on(state, "2027-01-02").map(gap => copy gap.refill) == ["ink"]
}
