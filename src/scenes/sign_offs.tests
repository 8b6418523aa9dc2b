// Signing off a summary.
import json
import server/scenarios { Reply, kill, start }
import ./helpers {
  admin, example_capacities, example_forces, forces_where, leave_out_crowd_and_traffic, pier,
  revise, sign, weight_alone, with_bridge,
}

with scenarios

test "only a checker signs off, and the summary then says who did" {
  with_bridge((ann, cy) => {
    _ = revise(ann)
    expect ann.get("/bridges/1/revisions/1").json_at("sign_off") == "null"
    expect sign(ann, 1).status() == 403 and sign(admin(), 1).status() == 403
    expect sign(cy, 2).status() == 404
    expect sign(cy, 1, comment: "The pier needs tying down.").status() == 201

    summary = ann.get("/bridges/1/revisions/1")
    expect summary.text_at("sign_off.checker") == "cy"
    expect summary.json_at("sign_off.accepted_unused_loads") == "[]"
    expect summary.text_at("sign_off.comment") == "The pier needs tying down."
    expect cy.get("/accounts").json_at("items.1") == `{"id":2,"name":"ann"}`
    expect summary.int_at("revision.created_by") == 2
  })
}

test "a summary with missing results can't be signed, even if the gap is in a failing member" {
  with_bridge((ann, cy) => {
    _ = revise(ann, forces: [forces_where(line => not line.ends_with("800"))])
    _ = revise(ann, capacities: "{example_capacities}\nPier 1/A,4,axial,50,1000")
    expect cy.get("/bridges/1/revisions/2").int_at("revision.counts.incomplete") == 0
    expect sign(cy, 1).text_at("code") == "incomplete"
      and sign(cy, 2).text_at("code") == "incomplete"
  })
}

test "later work and a restart leave a signed summary as it was, and the next one unsigned" {
  with_bridge((ann, cy) => {
    _ = revise(ann)
    _ = sign(cy, 1, comment: "The pier needs tying down.")
    signed = cy.get("/bridges/1/revisions/1").body
    _ = revise(ann, forces: [example_forces.replace("240", "999")])
    kill()
    start([])
    expect cy.get("/bridges/1/revisions/1").body == signed
    expect cy.get("{pier}/axial/0").json_at("high.force") == "66.000"
    expect cy.get("/bridges/1/revisions/2").json_at("sign_off") == "null"
  })
}

// ## Unused loads

fn refuses_over(reply: Reply, load: Str) -> Bool {
  reply.status() == 409
    and reply.text_at("code") == "unused_loads"
    and reply.text_at("error").starts_with("\"{load}\" ")
}

test "a summary isn't signed unless the checker names just its unused loads" {
  with_bridge((ann, cy) => {
    leave_out_crowd_and_traffic(ann)
    summary = cy.get("/bridges/1/revisions/1")
    expect summary.text_at("members.0.status") == "passing"
    expect summary.json_at("members.0.governing.share") == "0.625"
    expect summary.json_at("unused_loads") == `["crowd","traffic"]`

    expect refuses_over(sign(cy, 1), "crowd")
    expect refuses_over(sign(cy, 1, ["crowd", "Traffic"]), "traffic")
    expect refuses_over(sign(cy, 1, ["crowd", "traffic", "weight"]), "weight")
    for odd in ["", "crowd ", "a\u{0}\n", `{load}`, "x".repeat(70_000)] {
      expect refuses_over(sign(cy, 1, ["traffic", odd, "crowd", "a"]), odd)
    }

    expect cy.get("/bridges/1/revisions/1").json_at("sign_off") == "null"
    expect sign(cy, 1, ["traffic", "crowd", "traffic"]).status() == 201
    signed = cy.get("/bridges/1/revisions/1")
    expect signed.json_at("sign_off.accepted_unused_loads") == `["crowd","traffic"]`
    expect signed.json_at("members") == summary.json_at("members")
  })
}

test "the other refusals to sign come first, whichever loads are named" {
  with_bridge((ann, cy) => {
    leave_out_crowd_and_traffic(ann)
    leave_out_crowd_and_traffic(ann, "G1,0,moment,200,200\nG1,5,moment,200,200")
    expect sign(cy, 1, ["crowd", "traffic"]).status() == 201
    for (number, code) in [(1, "already_signed"), (2, "incomplete")] {
      reply = sign(cy, number)
      expect reply.status() == 409 and reply.text_at("code") == code
      expect sign(cy, number, ["crowd", "traffic"]).text_at("code") == code
      expect sign(cy, number, [" "]).text_at("code") == code
    }

    expect sign(cy, 3, [" "]).status() == 404 and sign(ann, 1, [" "]).status() == 403
  })
}

test "any name that a load can have is named in the refusal, and can be accepted" {
  with_bridge((ann, cy) => {
    loads: List<Text> = ["NULL", `a "b", {c}\`, "z", "🌉".repeat(80)]
    rows = loads.map(load => "G1,0,moment,\"{load.replace(`"`, `""`)}\",1").join("\n")
    _ = revise(ann, weight_alone, "G1,0,moment,9,9", ["G1,0,moment,weight,1", rows])
    for at, load in loads { expect refuses_over(sign(cy, 1, loads[..at]), load) }
    expect sign(cy, 1, loads.reversed()).status() == 201
    expect cy.get("/bridges/1/revisions/1").json_at("sign_off.accepted_unused_loads")
      == json.encode(loads)
  })
}
