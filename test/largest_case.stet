// Takes the largest case that's allowed through the built server, and kills the server on the way.
// Each of its products has the most alternatives, needs and devices, and nearly all of those
// alternatives are leaving too, so shoppers have as many ways to turn as they can.
import exec
import json
import time
import web
import ./built_server { add_person, expect_that, get, hire, log_in, send, start }

const store_count = 250
const dropped_count = 20
const yearly_units = 1_000_000

fn ids(prefix: Str, count: Size) -> List<Text> { List.filled_by(count, at => "{prefix}{at}") }

fn load_products(steward: web.Client) -> List<Text> {
  (needs, devices, dropped) = (ids("need", 20), ids("device", 20), ids("drop", dropped_count))
  for need in needs {
    _ = send(steward, "PUT", "/needs/{need}", `{"name":"N","is_essential":true}`)
  }

  products = devices + dropped + ["survivor"]
  for id in products {
    is_device = devices.has(id)
    product = json.object()
      .put("name", id)
      .put("category", "all")
      .put("price", 100_000)
      .put("cost", 100_000)
      .put("needs", if is_device { needs[..0] } else { needs[..] })
      .put("refill_for", if is_device { devices[..0] } else { devices[..] })
    _ = send(steward, "PUT", "/products/{id}", product.finish())
  }

  for id in dropped {
    var shares = json.object().put("survivor", 0.05)
    for other in dropped {
      if other != id { shares = shares.put(other, 0.05) }
    }

    _ = send(
      steward,
      "PUT",
      "/products/{id}/shares",
      json.object().object("shares", shares).finish(),
    )
  }

  products
}

// Returns the lines that drop every product which is to go, from every store.
fn load_stores(steward: web.Client, products: [Text]) -> List<Text> {
  var listings = json.object(), lines = List<Text>()
  today = time.date(Clock.now())
  for product in products {
    figures = json.object()
      .put("yearly_units", yearly_units)
      .put("stock", 1_000_000)
      .put("last_sold", "{today}")
    listings = listings.object(product, figures)
  }

  body = json.object().object("listings", listings).finish()
  for store in ids("store", store_count) {
    _ = send(steward, "PUT", "/stores/{store}", `{"name":"S","region":"north"}`)
    _ = send(steward, "POST", "/stores/{store}/listings", body)
    for product in ids("drop", dropped_count) {
      lines.push(json.object().put("store", store).put("product", product).finish())
    }
  }

  lines
}

fn exchange(planner: web.Client, id: Text, taken_out: [Text], added: [Text]) {
  body = `{"take_out":[` + taken_out.join(",") + `],"add":[` + added.join(",") + "]}"
  case = send(planner, "POST", "/cases/{id}/amend", body)
  revision = get(planner, "/cases/{id}/revisions/{case.at("revision").int()}")
  expect_that(
    revision.at("added").items().count() == added.size
      and revision.at("taken_out").items().count() == taken_out.size,
    "every line is exchanged",
  )
}

fn main() {
  var server = start()
  admin = log_in("admin")
  (steward, planner) = (hire(admin, "steward"), hire(admin, "planner"))
  managers = [
    hire(admin, "supply_manager"),
    hire(admin, "category_manager", ["all"]),
    hire(admin, "regional_manager", ["north"]),
  ]

  lines = load_stores(steward, load_products(steward))
  proposal = `{"title":"Largest","sell_down_days":30,"lines":[` + lines.join(",") + "]}"
  id = send(planner, "POST", "/cases", proposal).at("id").text()

  // The largest amendments replace every line, first by the devices' and then by its own again.
  device_lines = lines.map(line => line.replace("drop", "device"))
  exchange(planner, id, lines, device_lines)
  exchange(planner, id, device_lines, lines)

  estimate = get(planner, "/cases/{id}/estimate")
  totals = estimate.at("totals")
  expect_that(
    totals.at("transferred_units").int() + totals.at("lost_units").int()
      == lines.size * yearly_units,
    "the units add up",
  )

  // The survivor gains 5% of those who make each try: 5% of 1 + 0.95 + 0.95 * 0.9.
  expect_that(
    totals.at("transferred_units").int() == lines.size * 140_250,
    "14.025% is transferred",
  )
  page = get(planner, "/cases/{id}/estimate/lines?limit=1000")
  expect_that(page.at("next").text() == "1000", "there's a second page")
  findings = get(planner, "/cases/{id}/findings")
  expect_that(findings.at("essential_gaps").items().count() == 0, "the survivor meets every need")

  for manager in managers {
    _ = send(manager, "POST", "/cases/{id}/approve", `{"revision":3}`)
  }

  _ = exec.stop(server, :kill, 0s)
  server = start()
  supply = managers[0]
  _ = send(supply, "POST", "/cases/{id}/stop-orders")

  // Once the survivor is no longer a refill, each line has a gap for each of its devices.
  survivor = json.object()
    .put("name", "S")
    .put("category", "all")
    .put("price", 1)
    .put("cost", 1)
    .put("needs", ids("need", 20))
    .put("refill_for", List<Text>())
  _ = send(steward, "PUT", "/products/survivor", survivor.finish())
  gaps = get(planner, "/cases/{id}/findings").at("refill_gaps").items().count()
  expect_that(gaps == lines.size * 20, "there are 100,000 gaps")
  _ = send(supply, "POST", "/cases/{id}/sell-down", `{"accept_refill_gaps":true}`)
  _ = send(supply, "POST", "/cases/{id}/amend", `{"take_out":[` + lines[0] + "]}")
  colleague = add_person(admin, "colleague", "planner")
  hand_over = json.object().put("to", colleague).put("comment", "x".repeat(2_000))
  _ = send(planner, "POST", "/cases/{id}/hand-over", hand_over.finish())
  _ = exec.stop(server, :kill, 0s)
  server = start()
  removed = send(supply, "POST", "/cases/{id}/remove", `{"write_off_stock":true}`)
  expect_that(removed.at("author").text() == colleague, "the case was handed over")
  expect_that(removed.at("stage").text() == "removed", "the case is finished")
  expect_that(exec.stop(server, :term, 10s) is :exited(0), "the server stops cleanly")
}
