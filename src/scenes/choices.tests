// The choices that a load can have: two factors, two directions and a leading action.
import server/scenarios { Reply, TestClient }
import ../amounts { Extreme }
import ./helpers {
  ample, columns, combination, combinations, member_changes, moment_in, moments, refuses_field,
  revise, sum_in, upload_combinations, weight_alone, with_bridge,
}

with scenarios

// ## The figures that they give

fn left_out_of(point: Reply, extreme: Extreme) -> Text {
  columns(point, "{extreme.name}.left_out", ["load", "reason"])
}

test "a permanent load takes whichever of its two factors is worse" {
  with_bridge((ann, cy) => {
    written = combinations([
      `{"load": "deck", "factor": 1.25, "min_factor": 0.9}`,
      `{"load": "surfacing", "factor": 1.5, "min_factor": 0.65}`,
      `{"load": "traffic", "factor": 1.75, "optional": true}`,
    ])
    rows = moments("deck,100 surfacing,-40 traffic,60")
    _ = revise(ann, written, ample, [rows])
    point = moment_in(cy, 1)
    expect sum_in(point, :high)
      == "204.000 = deck 1.2500 125.000, surfacing 0.6500 -26.000, traffic 1.7500 105.000"
    expect sum_in(point, :low) == "30.000 = deck 0.9000 90.000, surfacing 1.5000 -60.000"
    expect left_out_of(point, :low) == "traffic does_not_worsen"
    expect point.json_at("high.leading") == "null" and point.json_at("low.leading") == "null"

    _ = revise(ann, written.replace("0.9", "0.8"), ample, [rows])
    expect moment_in(cy, 2).json_at("low.force") == "20.000"
    expect member_changes(cy, 2) == "G1 [figures] 0.000; 0 unchanged"
  })
}

test "a reversible load acts whichever way is worse, and still needs its force" {
  with_bridge((ann, cy) => {
    loads: List<Text> = [
      `{"load": "weight", "factor": 1}`,
      `{"load": "wind", "factor": 1.4, "optional": true, "reversible": true}`,
      `{"load": "braking", "factor": 1, "optional": true}`,
    ]
    (written, capacity) =
      (combinations(loads, exclusive: `["wind", "braking"]`), "G1,0,moment,75,1000")
    _ = revise(ann, written, capacity, [moments("weight,10 wind,-50 braking,60")])
    point = moment_in(cy, 1)
    expect sum_in(point, :high) == "80.000 = weight 1.0000 10.000, wind -1.4000 70.000"
    expect point.json_at("high.contributions.1")
      == `{"load":"wind","force":-50.000,"factor":-1.4000,"reversed":true,"amount":70.000}`
    expect left_out_of(point, :high) == "braking excluded_by_another"
    expect sum_in(point, :low) == "-60.000 = weight 1.0000 10.000, wind 1.4000 -70.000"
    expect point.json_at("low.contributions.1.reversed") == "false"
    expect left_out_of(point, :low) == "braking does_not_worsen"
    expect columns(cy.get("/bridges/1/revisions/1"), "members", ["status", "governing.share"])
      == "failing 1.067"

    _ = revise(ann, written, capacity, [moments("weight,10 braking,60")])
    expect cy.get("/bridges/1/revisions/2").text_at("members.0.status") == "incomplete"

    // Wind would worsen the high only if it were reversed.
    _ = revise(ann, written, capacity, [moments("weight,10 wind,-5 braking,60")])
    expect left_out_of(moment_in(cy, 3), :high) == "wind excluded_by_another"
  })
}

test "choices are compared once rounded, and the full factor and the uploaded direction win ties" {
  with_bridge((ann, cy) => {
    written = combinations([
      `{"load": "weight", "factor": 1.35, "min_factor": 1}`,
      `{"load": "creep", "factor": 1.35, "reversible": true}`,
      `{"load": "settlement", "factor": 1.2, "min_factor": 0.5, "reversible": true}`,
    ])
    _ = revise(ann, written, ample, [moments("weight,-0.001 creep,0.001 settlement,0")])
    point = moment_in(cy, 1)
    expect sum_in(point, :high)
      == "0.001 = weight 1.3500 -0.001, creep 1.3500 0.002, settlement 1.2000 0.000"
    expect sum_in(point, :low)
      == "-0.004 = weight 1.3500 -0.002, creep -1.3500 -0.002, settlement 1.2000 0.000"
    expect columns(point, "high.contributions", ["reversed"]) == "false, false, false"
    expect columns(point, "low.contributions", ["reversed"]) == "false, true, false"
  })
}

const road_loads: List<Text> = [
  `{"load": "weight", "factor": 1.35, "min_factor": 1}`,
  `{"load": "tandem", "factor": 1.0125, "optional": true, "leading_factor": 1.35, "action": "traffic"}`,
  `{"load": "lane", "factor": 0.54, "optional": true, "leading_factor": 1.35, "action": "traffic"}`,
  `{"load": "wind", "factor": 0.9, "optional": true, "leading_factor": 1.5, "reversible": true}`,
]

test "each action leads in turn, with all of its loads, under the combination's one name" {
  with_bridge((ann, cy) => {
    rows = moments("weight,100 tandem,80 lane,50 wind,-100")
    _ = revise(ann, combinations(road_loads), ample, [rows])
    _ = revise(ann, cy.get("/bridges/1/combinations/1").body, ample, [rows])
    for point in [moment_in(cy, 1), moment_in(cy, 1, "0?combination=U"), moment_in(cy, 2)] {
      expect sum_in(point, :high)
        == "400.500 = weight 1.3500 135.000, tandem 1.3500 108.000, lane 1.3500 67.500, wind -0.9000 90.000"
      expect sum_in(point, :low) == "-50.000 = weight 1.0000 100.000, wind 1.5000 -150.000"
      expect point.text_at("high.leading") == "traffic" and point.text_at("low.leading") == "wind"
      expect columns(point, "combinations", ["combination", "high", "low"]) == "U 400.500 -50.000"
    }

    summary = cy.get("/bridges/1/revisions/1")
    expect columns(summary, "members.0.effects", [
      "range.high.combination", "range.low.combination",
    ]) == "U U"
    expect member_changes(cy, 2) == "1 unchanged"
  })
}

test "a leading load is still optional and exclusive, and the first action leads a tie" {
  with_bridge((ann, cy) => {
    loads: List<Text> = [
      `{"load": "wind", "factor": 0.5, "optional": true, "leading_factor": 1.5}`,
      `{"load": "heat", "factor": 1, "optional": true}`,
      `{"load": "crowd", "factor": 1, "optional": true, "leading_factor": 1.5}`,
      `{"load": "snow", "factor": 0, "optional": true, "leading_factor": 1.5}`,
    ]
    given = "wind,100 heat,140 crowd,60 snow,4"
    rows = "{moments(given)}\n{moments(given.replace("60", "10"), 5)}"
    _ = revise(
      ann,
      combinations(loads, exclusive: `["wind", "heat"]`),
      "{ample}\nG1,5,moment,1000,1000",
      [rows],
    )
    (first, second) = (moment_in(cy, 1), moment_in(cy, 1, "5"))
    expect sum_in(first, :high) == "230.000 = heat 1.0000 140.000, crowd 1.5000 90.000"
    expect first.text_at("high.leading") == "crowd"
    expect left_out_of(first, :high) == "wind excluded_by_another, snow does_not_worsen"
    expect sum_in(second, :high) == "160.000 = wind 1.5000 150.000, crowd 1.0000 10.000"
    expect second.text_at("high.leading") == "wind"
    expect left_out_of(second, :high) == "heat excluded_by_another, snow does_not_worsen"
    for point in [first, second] {
      expect sum_in(point, :low) == "0.000 = " and point.text_at("low.leading") == "wind"
    }
  })
}

// ## Which can be uploaded

test "a combination may have two factors and both directions for each of 200 loads" {
  with_bridge((ann, cy) => {
    load = `{"load": "L#", "factor": 1.35, "min_factor": 1, "reversible": true}`
    loads = List.filled_by(200, at => load.replace("#", "{at}"))
    _ = revise(ann, combinations(loads), ample, [
      moments(List.filled_by(200, at => "L{at},1").join(" ")),
    ])
    expect columns(moment_in(cy, 1), "combinations", ["high", "low"]) == "270.000 -270.000"
  })
}

test "a combination counts toward the limit once for each action" {
  with_bridge((ann, _) => {
    most = List.filled_by(250, at => combination("C{at}", road_loads)).join(",")
    expect upload_combinations(ann, "\{\"combinations\":[{most}]}").status() == 201

    reply = upload_combinations(ann, weight_alone.replace("]}]", "]},{most}]"))
    expect refuses_field(reply, "combinations")
    expect columns(ann.get("/bridges/1/uploads"), "items", ["size"]) == "250"
  })
}

// Uploads one load, whose factor is 1, with these fields too.
fn post_load(analyst: TestClient, fields: Str) -> Reply {
  upload_combinations(analyst, combinations(["\{\"load\":\"deck\",\"factor\":1,{fields}}"]))
}

test "a load's choices are refused unless they fit together, with the field that's at fault" {
  with_bridge((ann, _) => {
    for (fields, field) in [
      (`"min_factor": 1.1`, "min_factor"),
      (`"min_factor": -0.1`, "min_factor"),
      (`"min_factor": 0.9, "optional": true`, "min_factor"),
      (`"min_factor": 0.00001`, "min_factor"),
      (`"min_factor": null`, "min_factor"),
      (`"reversible": "yes"`, "reversible"),
      (`"reversible": null`, "reversible"),
      (`"leading_factor": 1.5`, "leading_factor"),
      (`"optional": true, "leading_factor": 0.9`, "leading_factor"),
      (`"optional": true, "leading_factor": 101`, "leading_factor"),
      (`"optional": true, "leading_factor": null`, "leading_factor"),
      (`"optional": true, "action": "traffic"`, "action"),
      (`"optional": true, "leading_factor": 1.5, "action": "traffic "`, "action"),
      (`"optional": true, "leading_factor": 1.5, "action": "traffic\u00a0"`, "action"),
    ] {
      reply = post_load(ann, fields)
      expect refuses_field(reply, "combinations[0].loads[0].{field}")
    }

    expect ann.get("/bridges/1/uploads").int_at("items.size") == 0
  })
}

test "a load's choices may be at their limits, and read back as they were given" {
  with_bridge((ann, cy) => {
    for fields in [
      `"optional":false,"min_factor":0.0000`,
      `"optional":false,"min_factor":1.0000`,
      `"optional":false,"reversible":false`,
      `"optional":true,"reversible":true`,
      `"optional":true,"leading_factor":1.0000`,
      `"optional":true,"leading_factor":100.0000,"action":"deck"`,
    ] {
      id = post_load(ann, fields).int_at("id")
      saved = cy.get("/bridges/1/combinations/{id}")
      expect saved.json_at("combinations.0.loads.0")
        == "\{\"load\":\"deck\",\"factor\":1.0000,{fields}}"
      expect upload_combinations(ann, saved.body).status() == 201
    }
  })
}
