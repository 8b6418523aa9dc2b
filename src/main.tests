// These tests run the real server beside an empty database, on a simulated network and clock.
import json
import sim
import tasks
import server/scenarios { Reply, TestClient, anonymous, as_user, kill, start, wait }
import ./points { Checked }
import ./summary { Inputs }
import ./members
import ./scenes/drawn { DrawnPoint, Slot, Tweak, draw, tweaked }
import ./scenes/helpers {
  Entry, admin, ample, by_effect, changes_in, columns, combination, combinations, entries_in,
  example_capacities, example_combinations, example_forces, expect_whole_revision, fields_at,
  member_changes, ranking, revise, weight_alone, with_bridge,
}

with scenarios

// ## Comparing

test "a comparison shows the members that changed, and by how much" {
  with_bridge((ann, cy) => {
    _ = revise(ann)
    _ = revise(ann, capacities: example_capacities.replace("axial,50", "axial,100"))
    compared = cy.get("/bridges/1/comparison?before=1&after=2")
    expect compared.int_at("members.unchanged") == 1
      and compared.int_at("members.changes.size") == 1
    expect compared.text_at("members.changes.0.before.status") == "failing"
    expect compared.text_at("members.changes.0.after.status") == "passing"
    expect compared.json_at("members.changes.0.share_change") == "-0.660"
    expect cy.get("/bridges/1/comparison?before=2&after=2").json_at("members")
      == `{"changes":[],"unchanged":2}`
    expect cy.get("/bridges/1/comparison?before=1&after=3").status() == 404
  })
}

test "a comparison shows members that were added or dropped" {
  with_bridge((ann, cy) => {
    _ = revise(ann)
    _ = revise(ann, capacities: example_capacities.replace("G1", "G2"), forces: [
      example_forces.replace("G1", "G2"),
    ])
    compared = cy.get("/bridges/1/comparison?before=1&after=2")
    expect compared.json_at("members.changes.0.before") == "null"
    expect compared.text_at("members.changes.0.after.name") == "G2"
    expect compared.text_at("members.changes.1.before.name") == "G1"
    expect compared.json_at("members.changes.1.after") == "null"
    expect cy.get("/bridges/1/comparison/G1?before=1&after=2").int_at("points.changes.size") == 2
    expect cy.get("/bridges/1/comparison/G3?before=1&after=2").status() == 404
  })
}

test "a member's comparison shows a point that changed, even if it doesn't govern" {
  with_bridge((ann, cy) => {
    _ = revise(ann)
    _ = revise(ann, capacities: example_capacities.replace("shear,400", "shear,460"))
    compared = cy.get("/bridges/1/comparison/G1?before=1&after=2")
    expect compared.int_at("points.unchanged") == 1
    expect compared.text_at("points.changes.0.after.effect") == "shear"
    expect compared.json_at("points.changes.0.share_change") == "-0.075"
  })
}

fn g1_changes(client: TestClient, number: Int) -> Text {
  changes_in(client.get("/bridges/1/comparison/G1?before=1&after={number}"), "points", "position")
}

const two_capacities: Str = "G1,0,moment,100,100\nG1,5,moment,100,100"
const two_weights: Str = "G1,0,moment,weight,1\nG1,5,moment,weight,80"

fn with_two_points(scene: fn(TestClient, TestClient)) {
  with_bridge((ann, cy) => {
    _ = revise(ann, weight_alone, two_capacities, [two_weights])
    scene(ann, cy)
  })
}

test "a member is listed if a point that doesn't govern loses its capacity" {
  with_two_points((ann, cy) => {
    _ = revise(ann, weight_alone, "G1,0,moment,2,100\nG1,5,moment,100,100", [two_weights])
    expect member_changes(cy, 2) == "G1 [capacities,figures] 0.000; 0 unchanged"
    expect g1_changes(cy, 2) == "0.000 [capacities,figures] 0.490; 1 unchanged"
  })
}

test "a changed input is listed even if it changes no figure" {
  with_two_points((ann, cy) => {
    _ = revise(ann, weight_alone, "G1,0,moment,100,100\nG1,5,moment,100,2", [two_weights])
    expect member_changes(cy, 2) == "G1 [capacities] 0.000; 0 unchanged"
    expect g1_changes(cy, 2) == "5.000 [capacities] 0.000; 1 unchanged"

    _ = revise(ann, weight_alone, two_capacities, ["{two_weights}\nG1,0,moment,crowd,7"])
    expect member_changes(cy, 3) == "G1 [forces] 0.000; 0 unchanged"
    expect g1_changes(cy, 3) == "0.000 [forces] 0.000; 1 unchanged"
  })
}

test "the same values are unchanged, however they're uploaded" {
  with_two_points((ann, cy) => {
    files = ["G1,5,moment,weight,80.000", "G1,0,moment,weight,1"]
    _ = revise(ann, weight_alone, two_capacities.lines().reversed().join("\n"), files)
    expect member_changes(cy, 2) == "1 unchanged" and g1_changes(cy, 2) == "2 unchanged"
  })
}

test "what came or went has null for `changed`, and a point that went changes its member" {
  with_two_points((ann, cy) => {
    rows = "G1,5,moment,weight,80\nG2,0,moment,weight,10"
    _ = revise(ann, weight_alone, "G1,5,moment,100,100\nG2,0,moment,100,100", [rows])
    expect member_changes(cy, 2)
      == "G1 [capacities,forces,figures] 0.000; G2 null null; 0 unchanged"
    expect g1_changes(cy, 2) == "0.000 null null; 1 unchanged"
    expect cy.get("/bridges/1/comparison/G1?before=1&after=2").json_at("points.changes.0.after")
      == "null"
  })
}

test "a member is listed if the combinations change a figure that its line doesn't show" {
  with_bridge((ann, cy) => {
    rows = """
      G1,0,moment,weight,-10
      G1,0,moment,traffic,0
      G1,5,moment,weight,1
      G1,5,moment,traffic,20
      G1,10,moment,weight,80
      G1,10,moment,traffic,0
      """
    for factor in ["1", "2"] {
      traffic = `, {"load": "traffic", "factor": F, "optional": true}]}]`.replace("F", factor)
      _ = revise(
        ann,
        weight_alone.replace("]}]", traffic),
        "{two_capacities}\nG1,10,moment,100,100",
        [rows],
      )
    }

    expect cy.get("/bridges/1/revisions/1").json_at("members")
      == cy.get("/bridges/1/revisions/2").json_at("members")
    expect member_changes(cy, 2) == "G1 [figures] 0.000; 0 unchanged"
    expect g1_changes(cy, 2) == "5.000 [figures] 0.200; 2 unchanged"
    compared = cy.get("/bridges/1/comparison/G1?before=1&after=2")
    expect compared.json_at("points.changes.0.before.range.high.force") == "21.000"
    expect compared.json_at("points.changes.0.after.range.high.force") == "41.000"
  })
}

test "a combination's new name is a change of figures" {
  with_two_points((ann, cy) => {
    _ = revise(ann, weight_alone.replace("Dead", "Own"), two_capacities, [two_weights])
    expect g1_changes(cy, 2) == "0.000 [figures] 0.000; 5.000 [figures] 0.000; 0 unchanged"
    expect member_changes(cy, 2) == "G1 [figures] 0.000; 0 unchanged"
  })
}

// ## Ranking by one effect

// Each point is a member, an effect, a position, and forces for weight and traffic.
const three_members: Str = """
  G1 moment 10 400 240
  G1 shear 0 40 20
  G1 shear 20 -40 -30
  G2 moment 10 200 100
  G2 shear 0 80 40
  Pier N/z 0 -400 -100
  """

// Makes a revision of those points and these, which may lack traffic.
fn revise_three_members(analyst: TestClient, more: [Str] = []) {
  var capacity_rows = "", force_rows = ""
  for line in three_members.lines() + more {
    words = line.words().list()
    place = "{words[0]},{words[2]},{words[1]}"
    capacity = if words[1] == "shear" { 200 } else { 1000 }
    capacity_rows.add("{place},{capacity},{capacity}\n")
    force_rows.add("{place},weight,{words[3]}\n")
    if words.get(4) is some(traffic) { force_rows.add("{place},traffic,{traffic}\n") }
  }

  written = combinations([
    `{"load": "weight", "factor": 1.35, "min_factor": 1}`,
    `{"load": "traffic", "factor": 1.5, "optional": true}`,
  ])
  _ = revise(analyst, written, capacity_rows, [force_rows])
}

test "the summary ranks the members by one effect, if it's asked to" {
  with_bridge((ann, cy) => {
    revise_three_members(ann)
    whole = cy.get("/bridges/1/revisions/1")
    expect whole.json_at("effect") == "null"
    expect ranking(whole) == "G1 passing 0.900, G2 passing 0.840, Pier passing 0.690"

    shear = by_effect(cy, 1, "shear")
    expect shear.text_at("effect") == "shear" and shear.int_at("revision.counts.passing") == 3
    expect ranking(shear) == "G2 passing 0.840, G1 passing 0.495"
    expect columns(shear, "members", ["points", "governing.extreme", "governing.worst.force"])
      == "1 high 168.000, 2 low -99.000"
    expect shear.json_at("members.1.governing.worst.position") == "20.000"
    expect shear.json_at("members.1.effects")
      == `[{"effect":"shear","range":{"high":{"force":84.000,"position":0.000,"combination":"U"},`
        + `"low":{"force":-99.000,"position":20.000,"combination":"U"}}}]`

    expect ranking(by_effect(cy, 1, "moment")) == "G1 passing 0.900, G2 passing 0.420"
    pier_alone = by_effect(cy, 1, "N%2Fz")
    expect pier_alone.text_at("effect") == "N/z" and ranking(pier_alone) == "Pier passing 0.690"
    expect columns(pier_alone, "members", ["governing.extreme", "governing.worst.force"])
      == "low -690.000"
  })
}

test "an effect's failing and incomplete members come first, and the counts are the revision's" {
  with_bridge((ann, cy) => {
    revise_three_members(ann, ["G3 shear 0 100 60", "G4 shear 0 10"])
    (shear, moment) = (by_effect(cy, 1, "shear"), by_effect(cy, 1, "moment"))
    expect ranking(shear)
      == "G3 failing 1.125, G4 incomplete null, G2 passing 0.840, G1 passing 0.495"
    expect shear.int_at("members.1.incomplete_points") == 1
    expect ranking(moment) == "G1 passing 0.900, G2 passing 0.420"
    for reply in [shear, moment] {
      expect reply.json_at("revision.counts")
        == `{"failing":1,"incomplete":1,"passing":3,"incomplete_points":1}`
    }
  })
}

test "ties in an effect go to the first name and the first point" {
  with_bridge((ann, cy) => {
    revise_three_members(ann, ["G0 shear 0 80 40", "G0 shear 20 -80 -40", "G0 moment 10 100 0"])
    shear = by_effect(cy, 1, "shear")
    expect ranking(shear) == "G0 passing 0.840, G2 passing 0.840, G1 passing 0.495"
    expect shear.text_at("members.0.governing.extreme") == "high"
    expect shear.json_at("members.0.governing.worst")
      == `{"force":168.000,"position":0.000,"combination":"U"}`
  })
}

test "no effect's summary shows a member as passing that's overloaded or has a gap in another" {
  with_bridge((ann, cy) => {
    revise_three_members(ann, ["G1 moment 5 1000 0", "G2 moment 5 1", "G3 shear 0 100 0"])
    expect ranking(by_effect(cy, 1, "shear"))
      == "G2 incomplete 0.840, G3 passing 0.675, G1 failing 0.495"
    expect ranking(by_effect(cy, 1, "moment")) == "G1 failing 1.350, G2 incomplete null"
  })
}

test "an effect that no point has isn't found, and a stranger isn't told which there are" {
  with_bridge((ann, cy) => {
    revise_three_members(ann)
    for effect in ["Shear", "torsion", "", "shear%20", "%20", "%00", "..", "x".repeat(81)] {
      expect by_effect(cy, 1, effect).status() == 404
    }

    expect cy.get("/bridges/1/revisions/1?effect").status() == 404
    expect by_effect(cy, 2, "shear").status() == 404
    expect cy.get("/bridges/2/revisions/1?effect=shear").status() == 404
    expect by_effect(anonymous(), 1, each("shear", "torsion")).status() == 401
  })
}

test "an effect counts even if only a capacity or an unused load names it" {
  with_bridge((ann, cy) => {
    rows = "G1,0,moment,weight,100\nG2,0,Mé +,crowd,10"
    _ = revise(ann, weight_alone, "{ample}\nG1,0,torsion,5,5", [rows])
    expect ranking(by_effect(cy, 1, "torsion")) == "G1 incomplete null"
    expect ranking(by_effect(cy, 1, "M%C3%A9%20%2B")) == "G2 incomplete null"
    for reader in [ann, cy, admin()] {
      expect_whole_revision(by_effect(reader, 1, "moment"), cy.get("/bridges/1/revisions/1"))
    }
  })
}

// ## One effect, against a plain model

// Checks a member's line for an effect against its own list of points, as that's served.
fn expect_line(line: members.Member, effect: Str, listed: Reply) {
  all = json.decode<List<Checked>>(listed.json_at("points"))
  own = all.filter(point => point.effect == effect)
  usages = own.filter_map(point => point.usage)
  expect line.points == own.size and line.incomplete_points == own.size - usages.size

  whole = json.decode<members.Member>(listed.json_at("member"))
  expect line.effects == whole.effects.filter(each => each.effect == effect)
  if usages.any(usage => usage.share > 1) {
    expect line.status == :failing
  } else if usages.size < own.size {
    expect line.status == :incomplete and line.governing is none
    return
  } else {
    expect line.status == whole.status
  }

  expect line.governing == usages.first_where(usage => not usages.any(each => each.exceeds(usage)))
  if line.status == :passing {
    expect all.all(point => point.usage is some(usage) and usage.share <= 1)
  }
}

// Those over capacity come first, then those with no share, and then the rest.
fn model_rank(line: members.Member) -> (Int, Int, Text) {
  usage = line.governing else return (1, 0, line.name)
  (if usage.share > 1 { 0 } else { 2 }, -usage.share.units, line.name)
}

test "an effect's summary has just what its members' own lists of points give" (
  points: [DrawnPoint; 4],
) {
  set_time_limit(5m)
  with_bridge((ann, cy) => {
    drawn = draw(points)
    _ = drawn.revise(ann)
    for effect in ["shear", "moment"] {
      having = drawn.inputs.capacities
          .filter(each => each.row.effect == effect)
          .map(each => each.row.member)
        + drawn.inputs.forces.filter(each => each.row.effect == effect).map(each => each.row.member)
      served = by_effect(cy, 1, effect)
      expect served.status() == if having.is_empty() { 404 } else { 200 }
      if having.is_empty() { continue }

      expect_whole_revision(served, cy.get("/bridges/1/revisions/1"))
      lines = json.decode<List<members.Member>>(served.json_at("members"))
      expect lines.map(line => line.name).sorted() == Set.of(having).keys().sorted()
      expect lines.map(line => model_rank(line)).is_sorted()
      for line in lines {
        expect_line(line, effect, cy.get("/bridges/1/revisions/1/members/{line.name}"))
      }
    }
  })
}

// ## Comparisons, against a plain model
// The model goes by the rows that were sent, and by each member's list of points as it's served.

type Rewrite = same | other_factor | traffic_unused

// A member's capacities, forces and figures, as facts about its points: "effect position: value".
fn facts_of(client: TestClient, number: Int, member: Str, inputs: Inputs) -> List<List<Text>> {
  var shown = List<Text>()
  listed = client.get("/bridges/1/revisions/{number}/members/{member}")
  for at in 0..(if listed.status() == 404 { 0 } else { listed.int_at("points.size") }) {
    shown.push(
      "{fields_at(listed, "points.{at}", ["effect", "position"])}: {listed.json_at("points.{at}")}"
    )
  }

  limits = inputs.capacities.map(each => each.row).filter(row => row.member == member)
  loads = inputs.forces.map(each => each.row).filter(row => row.member == member)
  [
    limits.map(row => "{row.effect} {row.position}: {row.positive} {row.negative}"),
    loads.map(row => "{row.effect} {row.position}: {row.load} {row.force}"),
    shown,
  ]
}

// Returns `changed` as JSON, for the facts that start with the prefix.
fn model_changed(before: [List<Text>], after: [List<Text>], prefix: Str) -> Text {
  was = before.map(facts => facts.filter(fact => fact.starts_with(prefix)).sorted())
  now = after.map(facts => facts.filter(fact => fact.starts_with(prefix)).sorted())
  if was[2].is_empty() != now[2].is_empty() { return "null" }
  var named = List<Text>()
  for at, name in ["capacities", "forces", "figures"] {
    if was[at] != now[at] { named.push(name) }
  }

  json.encode(named)
}

// Returns each entry's `changed`, under its key.
fn by_key(entries: [Entry]) -> Map<Text, Text> {
  Map.of(entries, entry => (entry.key, entry.changed))
}

test "both comparisons list just what differs, and agree with each other" (
  points: [DrawnPoint; 4],
  tweaks: [(Slot, Tweak)?; 3],
  rewrite: Rewrite,
) {
  set_time_limit(5m)
  with_bridge((ann, cy) => {
    (before, after) = (draw(points), draw(tweaked(points, tweaks)))
    written: Text = match rewrite {
      :same => example_combinations
      :other_factor => example_combinations.replace("1.75", "1.5")
      :traffic_unused => example_combinations.replace("traffic", "wind left")
    }

    _ = before.revise(ann)
    _ = after.revise(ann, written)
    whole = cy.get("/bridges/1/comparison?before=1&after=2")
    listed = by_key(entries_in(whole, "members", ["name"]))
    var unchanged = 0
    for member in ["G1", "g1"] {
      (was, now) = (facts_of(cy, 1, member, before.inputs), facts_of(cy, 2, member, after.inputs))
      expect (listed.get(member) else "[]") == model_changed(was, now, "")
      spots = Set.of((was[2] + now[2]).map(fact => Text(fact.cut(':').0))).keys()
      if spots.is_empty() { continue }

      var expected = Map.of(spots, spot => (spot, model_changed(was, now, "{spot}:")))
      expected.retain((_, changed) => changed != "[]")
      own = cy.get("/bridges/1/comparison/{member}?before=1&after=2")
      expect by_key(entries_in(own, "points", ["effect", "position"])) == expected
      expect own.int_at("points.unchanged") == spots.size - expected.size
      expect listed.has(member) == (own.int_at("points.changes.size") > 0)
      if not listed.has(member) { unchanged += 1 }
    }

    expect whole.int_at("members.unchanged") == unchanged
  })
}
