// Comparing two revisions, and one member's points in them.
import json
import server/scenarios { TestClient }
import ../summary { Inputs }
import ./drawn { DrawnPoint, Slot, Tweak, draw, tweaked }
import ./helpers {
  Entry, changes_in, entries_in, example_capacities, example_combinations, example_forces,
  fields_at, member_changes, refuses_field, revise, w_alone, weight_alone, with_bridge,
}

with scenarios

test "a comparison shows the members that changed, and by how much" {
  with_bridge((ann, cy) => {
    _ = revise(ann)
    _ = revise(ann, capacities: example_capacities.replace("axial,50", "axial,100"))
    compared = cy.get("/bridges/1/comparison?before=1&after=2")
    expect compared.int_at("members.unchanged") == 1
      and compared.int_at("members.changes.size") == 1
    expect compared.text_at("members.changes.0.before.status") == "failing"
    expect compared.text_at("members.changes.0.after.status") == "passing"
    expect compared.json_at("members.changes.0.share_change") == "-0.660"
    expect cy.get("/bridges/1/comparison?before=2&after=2").json_at("members")
      == `{"changes":[],"unchanged":2}`
    expect cy.get("/bridges/1/comparison?before=1&after=3").status() == 404
  })
}

test "a comparison shows members that were added or dropped" {
  with_bridge((ann, cy) => {
    _ = revise(ann)
    _ = revise(ann, capacities: example_capacities.replace("G1", "G2"), forces: [
      example_forces.replace("G1", "G2"),
    ])
    compared = cy.get("/bridges/1/comparison?before=1&after=2")
    expect compared.json_at("members.changes.0.before") == "null"
    expect compared.text_at("members.changes.0.after.name") == "G2"
    expect compared.text_at("members.changes.1.before.name") == "G1"
    expect compared.json_at("members.changes.1.after") == "null"
    expect cy.get("/bridges/1/comparison/G1?before=1&after=2").int_at("points.changes.size") == 2
    expect cy.get("/bridges/1/comparison/G3?before=1&after=2").status() == 404
  })
}

test "a member's comparison shows a point that changed, even if it doesn't govern" {
  with_bridge((ann, cy) => {
    _ = revise(ann)
    _ = revise(ann, capacities: example_capacities.replace("shear,400", "shear,460"))
    compared = cy.get("/bridges/1/comparison/G1?before=1&after=2")
    expect compared.int_at("points.unchanged") == 1
    expect compared.text_at("points.changes.0.after.effect") == "shear"
    expect compared.json_at("points.changes.0.share_change") == "-0.075"
  })
}

test "a comparison can go back to an earlier revision, and needs two that exist" {
  with_bridge((ann, cy) => {
    for moment in [10, 80] {
      _ = revise(ann, w_alone(), "G,0,M,100,100\nG,0,V,100,100", ["G,0,M,w,{moment}\nG,0,V,w,50"])
    }

    expect changes_in(cy.get("/bridges/1/comparison?before=2&after=1"), "members", "name")
      == "G [forces,figures] -0.300; 0 unchanged"
    expect changes_in(cy.get("/bridges/1/comparison/G?before=2&after=1"), "points", "effect")
      == "M [forces,figures] -0.700; 1 unchanged"
    expect cy.get("/bridges/1/comparison/G?before=1&after=3").status() == 404
    expect refuses_field(cy.get("/bridges/1/comparison?before=1"), "after")
  })
}

// ## What `changed` names

fn g1_changes(client: TestClient, number: Int) -> Text {
  changes_in(client.get("/bridges/1/comparison/G1?before=1&after={number}"), "points", "position")
}

const two_capacities: Str = "G1,0,moment,100,100\nG1,5,moment,100,100"

const two_weights: Str = "G1,0,moment,weight,1\nG1,5,moment,weight,80"

fn with_two_points(scene: fn(TestClient, TestClient)) {
  with_bridge((ann, cy) => {
    _ = revise(ann, weight_alone, two_capacities, [two_weights])
    scene(ann, cy)
  })
}

test "a member is listed if a point that doesn't govern loses its capacity" {
  with_two_points((ann, cy) => {
    _ = revise(ann, weight_alone, "G1,0,moment,2,100\nG1,5,moment,100,100", [two_weights])
    expect member_changes(cy, 2) == "G1 [capacities,figures] 0.000; 0 unchanged"
    expect g1_changes(cy, 2) == "0.000 [capacities,figures] 0.490; 1 unchanged"
  })
}

test "a changed input is listed even if it changes no figure" {
  with_two_points((ann, cy) => {
    _ = revise(ann, weight_alone, "G1,0,moment,100,100\nG1,5,moment,100,2", [two_weights])
    expect member_changes(cy, 2) == "G1 [capacities] 0.000; 0 unchanged"
    expect g1_changes(cy, 2) == "5.000 [capacities] 0.000; 1 unchanged"

    _ = revise(ann, weight_alone, two_capacities, ["{two_weights}\nG1,0,moment,crowd,7"])
    expect member_changes(cy, 3) == "G1 [forces] 0.000; 0 unchanged"
    expect g1_changes(cy, 3) == "0.000 [forces] 0.000; 1 unchanged"
  })
}

test "the same values are unchanged, however they're uploaded" {
  with_two_points((ann, cy) => {
    files = ["G1,5,moment,weight,80.000", "G1,0,moment,weight,1"]
    _ = revise(ann, weight_alone, two_capacities.lines().reversed().join("\n"), files)
    expect member_changes(cy, 2) == "1 unchanged" and g1_changes(cy, 2) == "2 unchanged"
  })
}

test "what came or went has null for `changed`, and a point that went changes its member" {
  with_two_points((ann, cy) => {
    rows = "G1,5,moment,weight,80\nG2,0,moment,weight,10"
    _ = revise(ann, weight_alone, "G1,5,moment,100,100\nG2,0,moment,100,100", [rows])
    expect member_changes(cy, 2)
      == "G1 [capacities,forces,figures] 0.000; G2 null null; 0 unchanged"
    expect g1_changes(cy, 2) == "0.000 null null; 1 unchanged"
    expect cy.get("/bridges/1/comparison/G1?before=1&after=2").json_at("points.changes.0.after")
      == "null"
  })
}

test "a member is listed if the combinations change a figure that its line doesn't show" {
  with_bridge((ann, cy) => {
    rows = """
      G1,0,moment,weight,-10
      G1,0,moment,traffic,0
      G1,5,moment,weight,1
      G1,5,moment,traffic,20
      G1,10,moment,weight,80
      G1,10,moment,traffic,0
      """
    for factor in ["1", "2"] {
      traffic = `, {"load": "traffic", "factor": F, "optional": true}]}]`.replace("F", factor)
      _ = revise(
        ann,
        weight_alone.replace("]}]", traffic),
        "{two_capacities}\nG1,10,moment,100,100",
        [rows],
      )
    }

    expect cy.get("/bridges/1/revisions/1").json_at("members")
      == cy.get("/bridges/1/revisions/2").json_at("members")
    expect member_changes(cy, 2) == "G1 [figures] 0.000; 0 unchanged"
    expect g1_changes(cy, 2) == "5.000 [figures] 0.200; 2 unchanged"
    compared = cy.get("/bridges/1/comparison/G1?before=1&after=2")
    expect compared.json_at("points.changes.0.before.range.high.force") == "21.000"
    expect compared.json_at("points.changes.0.after.range.high.force") == "41.000"
  })
}

test "a combination's new name is a change of figures" {
  with_two_points((ann, cy) => {
    _ = revise(ann, weight_alone.replace("Dead", "Own"), two_capacities, [two_weights])
    expect g1_changes(cy, 2) == "0.000 [figures] 0.000; 5.000 [figures] 0.000; 0 unchanged"
    expect member_changes(cy, 2) == "G1 [figures] 0.000; 0 unchanged"
  })
}

// ## Against a plain model
// The model goes by the rows that were sent, and by each member's list of points as it's served.

type Rewrite = same | other_factor | traffic_unused

// A member's capacities, forces and figures, as facts about its points: "effect position: value".
fn facts_of(client: TestClient, number: Int, member: Str, inputs: Inputs) -> List<List<Text>> {
  var shown = List<Text>()
  listed = client.get("/bridges/1/revisions/{number}/members/{member}")
  for at in 0..(if listed.status() == 404 { 0 } else { listed.int_at("points.size") }) {
    shown.push(
      "{fields_at(listed, "points.{at}", ["effect", "position"])}: {listed.json_at("points.{at}")}"
    )
  }

  limits = inputs.capacities.map(each => each.row).filter(row => row.member == member)
  loads = inputs.forces.map(each => each.row).filter(row => row.member == member)
  [
    limits.map(row => "{row.effect} {row.position}: {row.positive} {row.negative}"),
    loads.map(row => "{row.effect} {row.position}: {row.load} {row.force}"),
    shown,
  ]
}

// Returns `changed` as JSON, for the facts that start with the prefix.
fn model_changed(before: [List<Text>], after: [List<Text>], prefix: Str) -> Text {
  was = before.map(facts => facts.filter(fact => fact.starts_with(prefix)).sorted())
  now = after.map(facts => facts.filter(fact => fact.starts_with(prefix)).sorted())
  if was[2].is_empty() != now[2].is_empty() { return "null" }
  var named = List<Text>()
  for at, name in ["capacities", "forces", "figures"] {
    if was[at] != now[at] { named.push(name) }
  }

  json.encode(named)
}

// Returns each entry's `changed`, under its key.
fn by_key(entries: [Entry]) -> Map<Text, Text> {
  Map.of(entries, entry => (entry.key, entry.changed))
}

test "both comparisons list just what differs, and agree with each other" (
  points: [DrawnPoint; 4],
  tweaks: [(Slot, Tweak)?; 3],
  rewrite: Rewrite,
) {
  set_time_limit(5m)
  with_bridge((ann, cy) => {
    (before, after) = (draw(points), draw(tweaked(points, tweaks)))
    written: Text = match rewrite {
      :same => example_combinations
      :other_factor => example_combinations.replace("1.75", "1.5")
      :traffic_unused => example_combinations.replace("traffic", "wind left")
    }

    _ = before.revise(ann)
    _ = after.revise(ann, written)
    whole = cy.get("/bridges/1/comparison?before=1&after=2")
    listed = by_key(entries_in(whole, "members", ["name"]))
    var unchanged = 0
    for member in ["G1", "g1"] {
      (was, now) = (facts_of(cy, 1, member, before.inputs), facts_of(cy, 2, member, after.inputs))
      expect (listed.get(member) else "[]") == model_changed(was, now, "")
      spots = Set.of((was[2] + now[2]).map(fact => Text(fact.cut(':').0))).keys()
      if spots.is_empty() { continue }

      var expected = Map.of(spots, spot => (spot, model_changed(was, now, "{spot}:")))
      expected.retain((_, changed) => changed != "[]")
      own = cy.get("/bridges/1/comparison/{member}?before=1&after=2")
      expect by_key(entries_in(own, "points", ["effect", "position"])) == expected
      expect own.int_at("points.unchanged") == spots.size - expected.size
      expect listed.has(member) == (own.int_at("points.changes.size") > 0)
      if not listed.has(member) { unchanged += 1 }
    }

    expect whole.int_at("members.unchanged") == unchanged
  })
}
