// A summary for one effect.
import json
import server/scenarios { Reply, TestClient, anonymous }
import ../members
import ../points { Checked }
import ./drawn { DrawnPoint, draw }
import ./helpers {
  admin, ample, by_effect, columns, combinations, expect_whole_revision, ranking, refuses_field,
  revise, w_alone, weight_alone, with_bridge,
}

with scenarios

// Each point is a member, an effect, a position, and forces for weight and traffic.
const three_members: Str = """
  G1 moment 10 400 240
  G1 shear 0 40 20
  G1 shear 20 -40 -30
  G2 moment 10 200 100
  G2 shear 0 80 40
  Pier N/z 0 -400 -100
  """

// Makes a revision of those points and these, which may lack traffic.
fn revise_three_members(analyst: TestClient, more: [Str] = []) {
  var capacity_rows = "", force_rows = ""
  for line in three_members.lines() + more {
    words = line.words().list()
    place = "{words[0]},{words[2]},{words[1]}"
    capacity = if words[1] == "shear" { 200 } else { 1000 }
    capacity_rows.add("{place},{capacity},{capacity}\n")
    force_rows.add("{place},weight,{words[3]}\n")
    if words.get(4) is some(traffic) { force_rows.add("{place},traffic,{traffic}\n") }
  }

  written = combinations([
    `{"load": "weight", "factor": 1.35, "min_factor": 1}`,
    `{"load": "traffic", "factor": 1.5, "optional": true}`,
  ])
  _ = revise(analyst, written, capacity_rows, [force_rows])
}

test "the summary ranks the members by one effect, if it's asked to" {
  with_bridge((ann, cy) => {
    revise_three_members(ann)
    whole = cy.get("/bridges/1/revisions/1")
    expect whole.json_at("effect") == "null"
    expect ranking(whole) == "G1 passing 0.900, G2 passing 0.840, Pier passing 0.690"

    shear = by_effect(cy, 1, "shear")
    expect shear.text_at("effect") == "shear" and shear.int_at("revision.counts.passing") == 3
    expect ranking(shear) == "G2 passing 0.840, G1 passing 0.495"
    expect columns(shear, "members", ["points", "governing.extreme", "governing.worst.force"])
      == "1 high 168.000, 2 low -99.000"
    expect shear.json_at("members.1.governing.worst.position") == "20.000"
    expect shear.json_at("members.1.effects")
      == `[{"effect":"shear","range":{"high":{"force":84.000,"position":0.000,"combination":"U"},`
        + `"low":{"force":-99.000,"position":20.000,"combination":"U"}}}]`

    expect ranking(by_effect(cy, 1, "moment")) == "G1 passing 0.900, G2 passing 0.420"
    pier_alone = by_effect(cy, 1, "N%2Fz")
    expect pier_alone.text_at("effect") == "N/z" and ranking(pier_alone) == "Pier passing 0.690"
    expect columns(pier_alone, "members", ["governing.extreme", "governing.worst.force"])
      == "low -690.000"
  })
}

test "an effect's failing and incomplete members come first, and the counts are the revision's" {
  with_bridge((ann, cy) => {
    revise_three_members(ann, ["G3 shear 0 100 60", "G4 shear 0 10"])
    (shear, moment) = (by_effect(cy, 1, "shear"), by_effect(cy, 1, "moment"))
    expect ranking(shear)
      == "G3 failing 1.125, G4 incomplete null, G2 passing 0.840, G1 passing 0.495"
    expect shear.int_at("members.1.incomplete_points") == 1
    expect ranking(moment) == "G1 passing 0.900, G2 passing 0.420"
    for reply in [shear, moment] {
      expect reply.json_at("revision.counts")
        == `{"failing":1,"incomplete":1,"passing":3,"incomplete_points":1}`
    }
  })
}

test "ties in an effect go to the first name and the first point" {
  with_bridge((ann, cy) => {
    revise_three_members(ann, ["G0 shear 0 80 40", "G0 shear 20 -80 -40", "G0 moment 10 100 0"])
    shear = by_effect(cy, 1, "shear")
    expect ranking(shear) == "G0 passing 0.840, G2 passing 0.840, G1 passing 0.495"
    expect shear.text_at("members.0.governing.extreme") == "high"
    expect shear.json_at("members.0.governing.worst")
      == `{"force":168.000,"position":0.000,"combination":"U"}`
  })
}

test "no effect's summary shows a member as passing that's overloaded or has a gap in another" {
  with_bridge((ann, cy) => {
    revise_three_members(ann, ["G1 moment 5 1000 0", "G2 moment 5 1", "G3 shear 0 100 0"])
    expect ranking(by_effect(cy, 1, "shear"))
      == "G2 incomplete 0.840, G3 passing 0.675, G1 failing 0.495"
    expect ranking(by_effect(cy, 1, "moment")) == "G1 failing 1.350, G2 incomplete null"
  })
}

test "an effect that no point has isn't found, and a stranger isn't told which there are" {
  with_bridge((ann, cy) => {
    revise_three_members(ann)
    for effect in ["Shear", "torsion", "", "shear%20", "%20", "%00", "..", "x".repeat(81)] {
      expect by_effect(cy, 1, effect).status() == 404
    }

    expect cy.get("/bridges/1/revisions/1?effect").status() == 404
    expect by_effect(cy, 2, "shear").status() == 404
    expect cy.get("/bridges/2/revisions/1?effect=shear").status() == 404
    expect by_effect(anonymous(), 1, each("shear", "torsion")).status() == 401
  })
}

test "a summary is for one effect at most" {
  with_bridge((ann, cy) => {
    _ = revise(ann, w_alone(), "G,0,M,100,100\nG,0,V,100,100", ["G,0,M,w,10\nG,0,V,w,50"])
    expect refuses_field(cy.get("/bridges/1/revisions/1?effect=M&effect=V"), "effect")
  })
}

test "an effect counts even if only a capacity or an unused load names it" {
  with_bridge((ann, cy) => {
    rows = "G1,0,moment,weight,100\nG2,0,Mé +,crowd,10"
    _ = revise(ann, weight_alone, "{ample}\nG1,0,torsion,5,5", [rows])
    expect ranking(by_effect(cy, 1, "torsion")) == "G1 incomplete null"
    expect ranking(by_effect(cy, 1, "M%C3%A9%20%2B")) == "G2 incomplete null"
    for reader in [ann, cy, admin()] {
      expect_whole_revision(by_effect(reader, 1, "moment"), cy.get("/bridges/1/revisions/1"))
    }
  })
}

// ## Against a plain model

// Checks a member's line for an effect against its own list of points, as that's served.
fn expect_line(line: members.Member, effect: Str, listed: Reply) {
  all = json.decode<List<Checked>>(listed.json_at("points"))
  own = all.filter(point => point.effect == effect)
  usages = own.filter_map(point => point.usage)
  expect line.points == own.size and line.incomplete_points == own.size - usages.size

  whole = json.decode<members.Member>(listed.json_at("member"))
  expect line.effects == whole.effects.filter(each => each.effect == effect)
  if usages.any(usage => usage.share > 1) {
    expect line.status == :failing
  } else if usages.size < own.size {
    expect line.status == :incomplete and line.governing is none
    return
  } else {
    expect line.status == whole.status
  }

  expect line.governing == usages.first_where(usage => not usages.any(each => each.exceeds(usage)))
  if line.status == :passing {
    expect all.all(point => point.usage is some(usage) and usage.share <= 1)
  }
}

// Those over capacity come first, then those with no share, and then the rest.
fn model_rank(line: members.Member) -> (Int, Int, Text) {
  usage = line.governing else return (1, 0, line.name)
  (if usage.share > 1 { 0 } else { 2 }, -usage.share.units, line.name)
}

test "an effect's summary has just what its members' own lists of points give" (
  points: [DrawnPoint; 4],
) {
  set_time_limit(5m)
  with_bridge((ann, cy) => {
    drawn = draw(points)
    _ = drawn.revise(ann)
    for effect in ["shear", "moment"] {
      having = drawn.inputs.capacities
          .filter(each => each.row.effect == effect)
          .map(each => each.row.member)
        + drawn.inputs.forces.filter(each => each.row.effect == effect).map(each => each.row.member)
      served = by_effect(cy, 1, effect)
      expect served.status() == if having.is_empty() { 404 } else { 200 }
      if having.is_empty() { continue }

      expect_whole_revision(served, cy.get("/bridges/1/revisions/1"))
      lines = json.decode<List<members.Member>>(served.json_at("members"))
      expect lines.map(line => line.name).sorted() == Set.of(having).keys().sorted()
      expect lines.map(line => model_rank(line)).is_sorted()
      for line in lines {
        expect_line(line, effect, cy.get("/bridges/1/revisions/1/members/{line.name}"))
      }
    }
  })
}
