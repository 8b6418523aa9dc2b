// Making a revision, and reading its summary.
import json
import server/scenarios { Reply, TestClient }
import ../samples { force_file }
import ./helpers {
  add_bridge, c_capacities, columns, example_capacities, example_forces, expect_null_range,
  forces_where, post_revision, refuses_field, revise, upload_forces, w_alone, weight_alone,
  with_bridge,
}

with scenarios

// ## Making one

test "forces may come in several files, which mustn't overlap" {
  with_bridge((ann, cy) => {
    wind = forces_where(line => line.contains("wind"))
    _ = revise(ann)
    _ = revise(ann, forces: [wind, forces_where(line => not line.contains("wind"))])
    expect cy.get("/bridges/1/revisions/2").json_at("members")
      == cy.get("/bridges/1/revisions/1").json_at("members")
    ids = [example_forces, wind].map(rows => upload_forces(ann, rows).int_at("id"))
    expect post_revision(ann, 1, 2, ids).text_at("error").contains("line 2 of upload {ids[1]}")
  })
}

test "a revision takes only its own bridge's uploads, of the right kinds" {
  with_bridge((ann, cy) => {
    _ = revise(ann)
    _ = add_bridge(ann, "Quay Street")
    foreign =
      ann.call_with_bytes("POST", "/bridges/2/forces", force_file(example_forces)).int_at("id")
    expect post_revision(cy, 1, 2, [3]).status() == 403
    expect post_revision(ann, 2, 2, [3]).text_at("field") == "uploads.combinations"
    expect post_revision(ann, 1, 3, [3]).text_at("field") == "uploads.capacities"
    wrong: List<List<Int>> = [[], [2], [3, 3], [foreign], [3, 99]]
    for ids in wrong {
      expect post_revision(ann, 1, 2, ids).text_at("field") == "uploads.forces"
    }

    expect cy.get("/bridges/1/revisions").int_at("items.size") == 1
    expect cy.get("/bridges/2/revisions/1").status() == 404
  })
}

// Makes another revision of the first one's uploads.
fn post_note(analyst: TestClient, note: Str) -> Reply {
  uploads = json.object().put("combinations", 1).put("capacities", 2).put("forces", [3])
  body = json.object().object("uploads", uploads).put("note", note).finish()
  analyst.post("/bridges/1/revisions", body)
}

test "a note has up to 2,000 characters and no NUL, and is in the list, which comes in pages" {
  with_bridge((ann, cy) => {
    _ = revise(ann, w_alone(), "G,0,M,100,100", ["G,0,M,w,10"])
    longest = "é".repeat(2_000)
    expect post_note(ann, longest).int_at("number") == 2
    expect refuses_field(post_note(ann, "{longest}é"), "note")
    with_nul = post_note(ann, "a\u{0}b")
    expect with_nul.status() == 400 and with_nul.body == `{"error":"a value is invalid"}`
    expect post_note(ann, "third").int_at("number") == 3

    first = cy.get("/bridges/1/revisions?limit=2")
    expect columns(first, "items", ["number", "note"]) == "1 , 2 {longest}"
    last = cy.get("/bridges/1/revisions?limit=2&after={first.text_at("next").percent_encode()}")
    expect columns(last, "items", ["number", "note"]) == "3 third"
    expect not last.contains(`"next"`)
    for query in ["after=2", "limit=0", "limit=101"] {
      expect cy.get("/bridges/1/revisions?{query}").status() == 400
    }
  })
}

// ## Its summary

test "the summary ranks the members, and names the combination for each extreme" {
  with_bridge((ann, cy) => {
    expect revise(ann) == 1
    summary = cy.get("/bridges/1/revisions/1")
    expect summary.json_at("revision.counts")
      == `{"failing":1,"incomplete":0,"passing":1,"incomplete_points":0}`

    // The storm lifts the pier: 0.9 * -300 + 1.4 * 240 = 66, and it can take 50.
    expect summary.text_at("members.0.name") == "Pier 1/A"
    expect summary.text_at("members.0.status") == "failing"
    expect summary.json_at("members.0.governing")
      == `{"share":1.320,"capacity":50.000,"effect":"axial","extreme":"high","worst":{"force":66.000,"position":0.000,"combination":"Storm"}}`

    expect summary.text_at("members.1.status") == "passing"
    expect summary.json_at("members.1.governing.share") == "0.850"
    expect summary.json_at("members.1.effects.0")
      == `{"effect":"moment","range":{"high":{"force":1700.000,"position":10.000,"combination":"Strength"},"low":{"force":692.000,"position":10.000,"combination":"Storm"}}}`
  })
}

test "a member is never shown as passing if any one of its rows is left out" {
  with_bridge((ann, cy) => {
    for lost in example_forces.lines().filter(line => line.starts_with("G1")) {
      number = revise(ann, forces: [forces_where(line => line != lost)])
      expect cy.get("/bridges/1/revisions/{number}").text_at("members.1.status") == "incomplete"
    }

    number = revise(ann, capacities: example_capacities.replace("G1,0,shear,400,400\n", ""))
    summary = cy.get("/bridges/1/revisions/{number}")
    expect summary.text_at("members.1.status") == "incomplete"
    expect summary.json_at("members.1.governing") == "null"
  })
}

test "a point or a member that has no forces at all is still listed, as incomplete" {
  with_bridge((ann, cy) => {
    _ = revise(ann, forces: [forces_where(line => line.starts_with("G1,0"))])
    expect cy.get("/bridges/1/revisions/1").json_at("revision.counts")
      == `{"failing":0,"incomplete":2,"passing":0,"incomplete_points":2}`
  })
}

test "the summary lists loads that no combination uses" {
  with_bridge((ann, cy) => {
    _ = revise(ann, forces: ["{example_forces}\nG1,0,shear,snow,9"])
    expect cy.get("/bridges/1/revisions/1").json_at("unused_loads") == `["snow"]`
  })
}

test "an effect that lacks a force has null for its range, wherever it's shown" {
  with_bridge((ann, _) => {
    _ = revise(ann, weight_alone, c_capacities, ["C,0,moment,weight,300"])
    expect_null_range(ann)
  })
}
