import server/access_test { Customer }
import server/scenarios
import ./account { joined }
import ./asking { ask }
import ./family { child_of, id_of }
import ./main { play }

// This fails if someone can see or change what's another family's. It finds each export by itself.
test "each route keeps families apart" with scenarios {
  set_time_limit(5m)
  access_test.run(play, set_up_family, [
    :shared("/_calls/account/join"), :shared("/_calls/reset/*"),
  ])
}

// A child is refused every route that isn't listed here, including one that's added later.
const not_for_children = """
  /_calls/* except /_calls/asking/* /_calls/my_requests/list
  /_calls/account/* /_calls/reset/* /_calls/session /_calls/sign_out
  """

// This is called for each of two families, on one server.
fn set_up_family(name: Str) -> Customer {
  (parent, signed_out) = (joined(name), joined("old-{name}"))
  expect signed_out.post("/_calls/sign_out", "").status() == 204
  (child, leaver) = (child_of(parent, "kid-{name}"), child_of(parent, "left-{name}"))
  _ = (ask(child, "Glue for {name}", 5), ask(leaver, "Tape for {name}", 5))
  parent.send(Server.family.remove_child(id_of(parent, "left-{name}")))
  Customer {
    people: [parent, copy child],
    refused: [
      (signed_out, "/_calls/account/me"),
      (child, not_for_children),
      (
        leaver,
        "/_calls/* except /_calls/account/join /_calls/account/sign_in /_calls/reset/* /_calls/session",
      ),
    ],
  }
}
