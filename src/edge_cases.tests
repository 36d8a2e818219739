// Rings of three cases, ties, and other situations that seldom come up. These tests run on the real
// server, on a simulated network, disk and clock.
import json
import server/scenarios { Reply, kill, start }
import ./estimates { Estimate }
import ./reliance { Link }
import ./scenes {
  approve, approve_by, disable, id_of, is_refused, log_in, reviews, start_as, with_server,
}
import ./team { hire_team, Product, Team }

with scenarios

// Leeds lists a, b and c, with no stock, needs or shares.
fn with_three_products(scene: fn(Team)) {
  with_server(() => {
    team = hire_team()
    team.save_store("leeds", "north")
    for id in ["a", "b", "c"] { team.save_product(id) }
    team.list("leeds", "a b c")
    scene(team)
  })
}

// These two return the other cases' paths.
fn Team.conflicts(self, case: Str) -> List<Text> {
  json.decode<List<Text>>(@finding(case, "conflicts")).map(id => "/cases/{id}")
}

fn Team.relies_on(self, case: Str) -> List<Text> {
  json.decode<List<Link>>(@finding(case, "relies_on")).map(link => "/cases/{link.case}")
}

fn Team.carry_out(self, case: Str) {
  for step in ["stop-orders", "sell-down", "remove"] {
    expect @supply.post("{case}/{step}", `{}`).status() == 200
  }

  expect @supply.get(case).text_at("stage") == "removed"
}

// Each survivor with its gain, and then the units that are lost, as in "b 300, c 200, lost 500".
fn Team.outcome(self, case: Str) -> Text {
  estimate = json.decode<Estimate>(@planner.get("{case}/estimate").body)
  gains = estimate.survivors.map(gain => "{gain.product} {gain.units}")
  (gains + ["lost {estimate.totals.lost_units}"]).join(", ")
}

test "a ring of three cases has no conflict until one is approved, and then the last is held up" {
  with_three_products(team => {
    team.save_shares("a", `{"b":0.5}`)
    team.save_shares("b", `{"c":0.5}`)
    team.save_shares("c", `{"a":0.5}`)
    (a, b, c) = (team.propose("leeds/a"), team.propose("leeds/b"), team.propose("leeds/c"))
    for (case, next) in [(a, b), (b, c), (c, a)] {
      expect team.conflicts(case).is_empty() and team.relies_on(case) == [next]
    }

    approve_by([team.category], c)
    team.approve_in_north(a)
    expect team.conflicts(b) == [c] and team.conflicts(c) == [b]
    expect reviews(team.planner.get(c)) == "supply drinks+ north"

    team.approve_in_north(b)
    expect reviews(team.planner.get(c)) == "supply drinks north"
    expect is_refused(approve(team.category, c), 409, "mutual_reliance")
  })
}

test "three cases that share an essential need aren't linked until one is approved" {
  with_three_products(team => {
    team.save_need("formula", is_essential: true)
    for id in ["a", "b", "c"] { team.save_product(id, Product { needs: ["formula"] }) }
    (a, b, c) = (team.propose("leeds/a"), team.propose("leeds/b"), team.propose("leeds/c"))
    for case in [a, b, c] { expect team.has_no_findings(case) }

    approve_by([team.category], c)
    team.approve_in_north(a)
    expect team.conflicts(b) == [c] and team.conflicts(c) == [b]
    expect team.relies_on(b) == [c]
    expect team.planner.get("{b}/findings").text_at("relies_on.0.need") == "formula"
    expect reviews(team.planner.get(c)) == "supply drinks+ north"

    team.approve_in_north(b)
    expect reviews(team.planner.get(c)) == "supply drinks north"
    expect is_refused(approve(team.category, c), 409, "essential_need")
  })
}

test "two approved cases that come to rely on each other show a conflict, and both go on" {
  with_three_products(team => {
    (a, b) = (team.propose("leeds/a"), team.propose("leeds/b"))
    for case in [a, b] { team.approve_in_north(case) }
    team.save_shares("a", `{"b":0.5,"c":0.2}`)
    team.save_shares("b", `{"a":0.5,"c":0.4}`)
    expect team.conflicts(a) == [b] and team.conflicts(b) == [a]
    expect team.outcome(a) == "c 400, lost 600" and team.outcome(b) == "c 500, lost 500"

    for case in [a, b] { team.carry_out(case) }
    expect team.statuses("leeds") == ["removed", "removed", "staying"]
  })
}

test "in each store, a tie goes to the share that was given first, even after a restart" {
  with_three_products(team => {
    for store in ["leeds", "york", "bath"] {
      team.save_store(store, "north")
      team.list(store, "a b c", yearly_units: 1)
    }

    team.save_shares("a", `{"b":0.5,"c":0.5}`)
    case = team.propose("leeds/a york/a bath/a")
    expect team.outcome(case) == "b 3, lost 0"

    team.save_shares("a", `{"c":0.5,"b":0.5}`)
    expect team.outcome(case) == "c 3, lost 0"
    kill()
    start([])
    expect team.outcome(case) == "c 3, lost 0"
  })
}

test "figures for a removed product are taken, but don't bring it back" {
  with_three_products(team => {
    case = team.propose("leeds/a")
    team.approve_in_north(case)
    team.carry_out(case)
    team.list("leeds", "a", yearly_units: 900, stock: 50)
    listings = team.planner.get("/stores/leeds/listings")
    expect listings.text_at("items.0.status") == "removed"
      and listings.int_at("items.0.stock") == 50

    expect team.outcome(case) == "lost 900"
    expect team.planner.get("{case}/estimate").int_at("totals.leftover_units") == 50
    expect team.planner.get(case).int_at("written_off_units") == 0
    refused = team.try_proposing("leeds/a")
    expect is_refused(refused, 409, "in_another_case")
      and "/cases/{refused.text_at("case")}" == case
  })
}

test "an approval outlasts its manager's account, and accounts outlast the admin who made them" {
  with_three_products(team => {
    case = team.propose("leeds/a")
    approve_by([team.category], case)
    start_as("ann")
    ann = log_in("ann")
    for name in ["admin", "cat"] { expect disable(ann, name).status() == 204 }

    approve_by([team.north, team.supply], case)
    approved = ann.get(case)
    expect approved.text_at("stage") == "approved"
    expect approved.text_at("reviews.1.role") == "category_manager"
    expect approved.text_at("reviews.1.approved_by") == id_of(ann, "cat")
  })
}

fn paths_in(page: Reply) -> List<Text> {
  List.filled_by(Size(page.int_at("items.size")), at => "/cases/{page.text_at("items.{at}.id")}")
}

test "the cases at one stage are listed a page at a time, newest first" {
  with_three_products(team => {
    for id in ["d", "e"] { team.save_product(id) }
    team.list("leeds", "d e")
    [a, b, c, d, e] =
      ["a", "b", "c", "d", "e"].map(id => team.propose("leeds/{id}")) else panic("there are five")
    for case in [b, d] {
      expect team.planner.post("{case}/withdraw", `{}`).status() == 200
    }

    first = team.planner.get("/cases?stage=in_review&limit=2")
    expect paths_in(first) == [e, c]
    second = team.planner.get("/cases?stage=in_review&limit=2&from={first.text_at("next")}")
    expect paths_in(second) == [a] and second.json_at("next") == "null"
    for (limit, status) in [(1_000, 200), (0, 400), (1_001, 400)] {
      expect team.planner.get("/cases?stage=in_review&limit={limit}").status() == status
    }
  })
}
