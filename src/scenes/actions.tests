// A new upload is refused if it has a lone action, which is how a mistyped one shows.
import server/scenarios { TestClient }
import ./helpers {
  combinations, lane, leading_load, moment_in, moments, ranking, refuses_field, revise, tandem,
  upload_combinations, w_alone, with_bridge,
}

with scenarios

fn refused_field(analyst: TestClient, written: Str) -> Text {
  reply = upload_combinations(analyst, written)
  expect reply.status() == 400
  reply.text_at("field")
}

// Makes a revision, and returns G1's status and share, its high, and the action that leads that.
fn road_result(analyst: TestClient, number: Int, written: Str) -> Text {
  _ = revise(analyst, written, "G1,0,moment,160,160", [moments("tandem,80 lane,50")])
  point = moment_in(analyst, number)
  ranked = ranking(analyst.get("/bridges/1/revisions/{number}"))
  "{ranked} {point.json_at("high.force")} {point.text_at("high.leading")}"
}

test "a mistyped or forgotten action doesn't pass a failing member" {
  with_bridge((ann, _) => {
    for slip in ["Traffic", "trafic", ""] {
      reply = upload_combinations(ann, combinations([tandem("traffic"), lane(slip)]))
      expect refuses_field(reply, "combinations[0].loads[0].action")
      expect reply.text_at("error").contains("correct it or leave it out")
    }

    expect ann.get("/bridges/1/uploads").int_at("items.size") == 0
    expect road_result(ann, 1, combinations([tandem("traffic"), lane("traffic")]))
      == "G1 failing 1.097 175.500 traffic"
  })
}

test "an action is its load's own name, or another load's action in any combination" {
  with_bridge((ann, _) => {
    (good, alone) = ([tandem("traffic"), lane("traffic")], [tandem("traffic")])
    expect refused_field(ann, combinations(good, [tandem("traffic"), lane("Traffic")]))
      == "combinations[1].loads[1].action"
    expect refused_field(ann, combinations(alone, alone)) == "combinations[0].loads[0].action"
    for written in [combinations(good, alone), combinations(alone, [lane("traffic")])] {
      expect upload_combinations(ann, written).status() == 201
    }

    expect road_result(ann, 1, combinations([tandem(""), lane("tandem")]))
      == "G1 failing 1.097 175.500 tandem"
    expect road_result(ann, 2, combinations([tandem("tandem"), lane("")]))
      == "G1 passing 0.929 148.500 lane"

    // Here tandem has another action, or none at all.
    expect refused_field(ann, combinations([tandem("lane"), lane("tandem")]))
      == "combinations[0].loads[0].action"
    expect refused_field(ann, combinations([`{"load":"tandem","factor":1}`, lane("tandem")]))
      == "combinations[0].loads[1].action"
  })
}

test "every other refusal comes before that of a lone action" {
  with_bridge((ann, cy) => {
    lone = [tandem("traffic")]
    expect upload_combinations(cy, combinations(lone)).status() == 403
    expect ann.post("/bridges/2/combinations", combinations(lone)).status() == 404
    expect refused_field(ann, combinations(lone, [lane("road\u{200b}")]))
      == "combinations[1].loads[0].action"
    expect refused_field(ann, combinations(lone, [lane(""), lane("")]))
      == "combinations[1].loads[1]"
    expect refused_field(ann, combinations(lone, exclusive: `["tandem"]`)) == "exclusive[0]"
  })
}

test "a bad name is refused first, then a repeated load, an unknown bridge and a lone action" {
  with_bridge((ann, _) => {
    t = `{"load": "t", "factor": 1, "optional": true, "leading_factor": 2, "action": "traffic"}`
    w = `{"load": "w", "factor": 1}`
    (repeated, lone) = (combinations([t, w, w], [w]), combinations([t, w], [w]))
    misnamed = repeated.replace(`"V"`, "\"V\u{200b}\"")
    nowhere = "/bridges/2/combinations"
    expect refuses_field(ann.post(nowhere, misnamed), "combinations[1].name")
    expect refuses_field(ann.post(nowhere, repeated), "combinations[0].loads[2]")
    expect ann.post(nowhere, lone).status() == 404
    expect refused_field(ann, lone) == "combinations[0].loads[0].action"

    // None of those used up an id.
    expect upload_combinations(ann, w_alone()).int_at("id") == 1
  })
}

type DrawnAction = left_out | traffic | tandem | lane

test "no upload is taken with a slip in any one of its actions" (drawn: [DrawnAction; 5]) {
  set_time_limit(5m)
  with_bridge((ann, _) => {
    for mistyped in 0..drawn.size {
      var actions = drawn.map(action => Text(if action == :left_out { "" } else { action.name }))
      actions[mistyped] = drawn[mistyped].name.upper_ascii()
      u = [tandem(actions[0]), lane(actions[1]), leading_load("crowd", "1", actions[2])]
      expect refused_field(ann, combinations(u, [lane(actions[3]), tandem(actions[4])]))
        .ends_with("action")
    }
  })
}
