// Accounts, their tokens, and what each role may do.
import json
import server/access_test { Customer }
import server/scenarios { TestClient, anonymous }
import ../access { Role }
import ../samples { capacity_file, force_file }
import ./helpers {
  add_bridge, admin, example_capacities, example_combinations, example_forces, forces_where, hire,
  with_server, with_token,
}

with scenarios

// ## Tokens

test "only an admin hands out tokens, and a new token ends the last one" {
  with_server(() => {
    ann = hire("ann", :analyst)
    expect ann.get("/bridges").status() == 200 and anonymous().get("/bridges").status() == 401
    expect ann.post("/accounts/2/token", "").status() == 403
    expect admin().post("/accounts/2/token", "").status() == 201
    expect ann.get("/bridges").status() == 401
  })
}

test "the first admin gets no token that would outlast a change of ADMIN_TOKEN" {
  with_server(() => {
    refused = admin().post("/accounts/1/token", "")
    expect refused.status() == 409 and refused.text_at("code") == "token_is_a_setting"
  })
}

type AccountId = Int where 1 <= it <= 4

test "each account has just one token that works, however many are asked for" (
  asked: [AccountId; 3],
) {
  with_server(() => {
    // Account 1 is the first admin, and the others have one role each.
    var issued: List<(Int, TestClient)> = [(1, admin())]
    for at, role in Role.all { issued.push((at + 2, hire(role.name, role))) }
    for account in asked {
      reply = admin().post("/accounts/{account}/token", "")
      if reply.status() == 201 {
        issued.push((account, with_token("new", reply.text_at("token"))))
      }
    }

    working = issued.filter(((_, client)) => client.get("/bridges").status() == 200)
    expect working.map(each => each.0).sorted() == [1, 2, 3, 4]
  })
}

// ## Roles

test "only an analyst adds a bridge, and everyone sees it" {
  with_server(() => {
    (ann, cy) = (hire("ann", :analyst), hire("cy", :checker))
    expect add_bridge(cy, "Mill Road").status() == 403
    expect add_bridge(admin(), "Mill Road").status() == 403
    expect add_bridge(ann, "Mill Road").status() == 201
    expect add_bridge(ann, "Mill Road").text_at("code") == "name_taken"
    expect cy.get("/bridges").json_at("items") == `[{"id":1,"name":"Mill Road","units":"kN, m"}]`
  })
}

// Each name gets a bridge with a signed revision and an unsigned one.
fn set_up_team(name: Str) -> Customer {
  (analyst, checker) = (hire("{name} analyst", :analyst), hire("{name} checker", :checker))
  bridge = "/bridges/{add_bridge(analyst, name).int_at("id")}"
  winter = `
    {"name": "Winter", "loads": [
      {"load": "snow", "factor": 1, "min_factor": 0.5, "reversible": true},
      {"load": "traffic", "factor": 1, "optional": true, "leading_factor": 1.5, "action": "road"},
      {"load": "wind left", "factor": 1, "optional": true, "leading_factor": 1.5, "action": "road"}]}
    `
  two_groups = example_combinations
    .replace(`"exclusive": [`, `"exclusive": [["weight", "snow"], `)
    .replace(`"combinations": [`, "\"combinations\": [{winter},")
  set = analyst.post("{bridge}/combinations", two_groups).int_at("id")
  snow = forces_where(line => line.contains("weight")).replace("weight", "snow")
  force_ids = ["{example_forces}\nG1,0,shear,crowd,9", snow].map(
    file => analyst.call_with_bytes("POST", "{bridge}/forces", force_file(file)).int_at("id")
  )
  sources = json.object()
    .put("combinations", set)
    .put(
      "capacities",
      analyst.call_with_bytes("POST", "{bridge}/capacities", capacity_file(example_capacities))
        .int_at("id"),
    )
    .put("forces", force_ids)
  body = json.object().object("uploads", sources).finish()
  for _ in 0..2 { _ = analyst.post("{bridge}/revisions", body) }
  accepted = `{"accept_unused_loads": ["crowd"]}`
  expect checker.post("{bridge}/revisions/1/sign-off", accepted).status() == 201
  for path in [
    "combinations/{set}",
    "revisions/1?effect=shear",
    "revisions/1/members/G1",
    "revisions/1/members/G1/shear/0",
    "comparison?before=1&after=2",
    "comparison/G1?before=1&after=2",
  ] {
    expect checker.get("{bridge}/{path}").status() == 200
  }

  Customer {
    people: [admin(), analyst, checker],
    refused: [
      (admin(), "POST PUT PATCH DELETE /bridges/*"),
      (analyst, "POST PUT PATCH DELETE /accounts/*"),
      (analyst, "POST /bridges/:bridge/revisions/:number/sign-off"),
      (checker, "POST PUT PATCH DELETE /* except /bridges/:bridge/revisions/:number/sign-off"),
    ],
  }
}

// This finds each route by itself, including any that are added later.
test "no role can do another's work, and no stranger gets in" {
  set_time_limit(5m)
  access_test.run(with_server, set_up_team, [:shared("/*")])
}
