// These tests amend cases on the real server, on a simulated network, disk and clock.
import server/scenarios
import ./main
import ./scenes { is_refused, server_settings }
import ./teashops { approve, approve_by, open_shops, reviews, revision, Shops }

with scenarios

fn with_shops(scene: fn(Shops)) {
  scenarios.run(main.main, settings: server_settings, () => scene(open_shops()))
}

test "a new case is at revision 1, which added its lines" {
  with_shops(shops => {
    case = shops.propose("leeds/green bath/scone")
    expect shops.south.get(case).int_at("revision") == 1
    expect shops.south.get("{case}/revisions/1").body == revision("leeds/green bath/scone", "", 30)
    for n in ["0", "2", "-1", "one", "99999999999999999999"] {
      expect shops.south.get("{case}/revisions/{n}").status() == 404
    }

    expect shops.south.get("/cases/nothing/revisions/1").status() == 404
  })
}

test "an approval of another revision is refused, straight after a wrong stage" {
  with_shops(shops => {
    case = shops.propose("leeds/green")
    stale = each(0, 2, -1)
    expect is_refused(approve(shops.south, case, stale), 403, "not_a_reviewer")
    expect is_refused(approve(shops.north, case, stale), 409, "stale_revision")
    expect reviews(approve(shops.north, case, 1)) == "supply drinks north+"
    expect is_refused(approve(shops.north, case, stale), 409, "stale_revision")
    approve_by([shops.supply, shops.drinks], case)
    expect is_refused(approve(shops.north, case, stale), 409, "wrong_stage")
    expect shops.supply.post("{case}/stop-orders", `{"revision":1}`).status() == 400
  })
}
