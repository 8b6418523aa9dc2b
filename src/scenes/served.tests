// The proofs start at rows and end at records. These scenes check all that's around them: reading
// the files, saving the rows and reading them back, and the replies.
import json
import server/scenarios { TestClient }
import ../amounts { Extreme }
import ../aspects { Basis }
import ../breakdown
import ../differences
import ../envelope
import ../gather
import ../members
import ../plan { Plan }
import ../summary { Inputs }
import ./drawn { DrawnPoint, Slot, Tweak, draw, tweaked }
import ./helpers { sign, with_bridge }

with scenarios

// ## Against the proved calculation

// Checks the revision's summary, each member's points and each point's breakdowns.
fn expect_served(client: TestClient, number: Int, inputs: Inputs) {
  (path, made) = ("/bridges/1/revisions/{number}", summary.of(inputs))
  served = client.get(path)
  expect served.json_at("members") == json.encode(made.ranked)
  expect served.int_at("revision.counts.failing") == made.counts.failing
  expect served.int_at("revision.counts.incomplete") == made.counts.incomplete
  expect served.int_at("revision.counts.passing") == made.counts.passing
  expect served.int_at("revision.counts.incomplete_points") == made.counts.incomplete_points

  planned = Plan.new(inputs.written)
  for member in gather.by_member(inputs.capacities, inputs.forces) {
    expect client.get("{path}/members/{member.name}").body
      == json.encode(members.assess(member.name, member.points, planned))
    for point in member.points {
      detail = client.get("{path}/members/{member.name}/{point.effect}/{point.position}")
      expect detail.json_at("point") == json.encode(point.check(planned))
      expect detail.int_at("forces.size") == point.forces.size
      expect detail.int_at("missing_loads.size") == 4 - point.forces.size
      expect (detail.json_at("capacity") == "null") == (point.capacities is none)
      given = point.forces_for(planned) else continue
      for extreme in Extreme.all {
        at = envelope.governing(planned.combinations, given, extreme).combination
        expect detail.json_at(extreme.name)
          == json.encode(breakdown.of(planned.combinations[at], planned.loads, given, extreme))
      }
    }
  }
}

fn all_members(inputs: Inputs) -> differences.AllMembers {
  points = gather.by_place(inputs.capacities, inputs.forces)
  basis = Basis { plan: Plan.new(inputs.written), points }
  differences.AllMembers { ranked: summary.of(inputs).ranked, basis }
}

test "what's served is what the calculation gives for the rows that were sent" (
  first: [DrawnPoint; 4],
  second: [DrawnPoint; 4],
) {
  set_time_limit(5m)
  with_bridge((ann, cy) => {
    (before, after) = (draw(first), draw(second))
    expect before.revise(ann) == 1 and after.revise(ann) == 2
    expect_served(cy, 1, before.inputs)
    expect_served(cy, 2, after.inputs)
    expect cy.get("/bridges/1/comparison?before=1&after=2").json_at("members")
      == json.encode(differences.of_members(all_members(before.inputs), all_members(after.inputs)))

    has_gap = second[1..].any(point => point.gap is some(gap) and gap != :nothing_uploaded)
    expect sign(cy, 2).status() == if has_gap { 409 } else { 201 }
  })
}

// ## The keys of a reply

// Expects each object to have the keys of the first that was seen at its place in a reply.
fn expect_same_keys(edit seen: Map<Text, Text>, place: Str, value: json.Tree) {
  match value {
    :list(items) => for item in items { expect_same_keys(edit seen, place, item) }
    :object(fields) => {
      keys = "{place}: {fields.names.join(" ")}"
      expect keys == seen.get_or_insert(place, keys)
      for at, name in fields.names {
        expect_same_keys(edit seen, "{place}.{name}", fields.values[at])
      }
    }
    else => {}
  }
}

test "whatever a revision lacks, its replies have the keys of a complete one's" (
  points: [DrawnPoint; 4],
) {
  set_time_limit(5m)
  with_bridge((ann, cy) => {
    no_gaps: List<(Slot, Tweak)?> = [(1, :gap(none)), (2, :gap(none)), (3, :gap(none))]
    var seen = Map<Text, Text>()
    for at, drawn in [draw(tweaked(points, no_gaps)), draw(points)] {
      number = drawn.revise(ann)
      if at == 0 { expect sign(cy, number).status() == 201 }
      path = "revisions/{number}"
      var asked: List<(Text, Text)> = [
        ("summary", path),
        ("summary", "{path}?effect=shear"),
        ("comparison", "comparison?before=1&after={number}"),
      ]
      for member in gather.by_member(drawn.inputs.capacities, drawn.inputs.forces) {
        asked.push(("member", "{path}/members/{member.name}"))
        asked.push(("member's comparison", "comparison/{member.name}?before=1&after={number}"))
        for point in member.points {
          asked.push(("point", "{path}/members/{member.name}/{point.effect}/{point.position}"))
        }
      }

      for (route, rest) in asked {
        expect_same_keys(edit seen, route, json.parse(cy.get("/bridges/1/{rest}").body).tree())
      }
    }
  })
}
