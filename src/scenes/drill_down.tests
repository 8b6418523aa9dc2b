// Drilling into a member and its points.
import server/scenarios
import ./helpers { columns, forces_where, pier, revise, sum_in, w_alone, with_bridge }

with scenarios

test "a member lists its points, and agrees with the summary" {
  with_bridge((ann, cy) => {
    _ = revise(ann)
    girder = cy.get("/bridges/1/revisions/1/members/G1")
    expect girder.json_at("member") == cy.get("/bridges/1/revisions/1").json_at("members.1")
    expect girder.int_at("points.size") == 2 and girder.text_at("points.1.effect") == "shear"
    expect girder.json_at("points.1.usage.share") == "0.575"
    expect cy.get(pier).text_at("member.name") == "Pier 1/A"
    expect cy.get("/bridges/1/revisions/1/members/G2").status() == 404
    expect cy.get("/bridges/1/revisions/2/members/G1").status() == 404
  })
}

test "a point shows each contribution, what was left out, and where each number came from" {
  with_bridge((ann, cy) => {
    _ = revise(ann)
    point = cy.get("{pier}/axial/0")
    expect point.json_at("high.force") == "66.000" and point.text_at("high.combination") == "Storm"
    expect point.json_at("high.contributions")
      == `[{"load":"weight","force":-300.000,"factor":0.9000,"reversed":false,"amount":-270.000},{"load":"wind right","force":240.000,"factor":1.4000,"reversed":false,"amount":336.000}]`
    expect point.json_at("high.left_out") == `[{"load":"wind left","reason":"excluded_by_another"}]`
    expect point.json_at("low.force") == "-550.000"
      and point.text_at("low.combination") == "Strength"
    expect point.json_at("combinations.0")
      == `{"combination":"Strength","high":-375.000,"low":-550.000}`
    expect point.json_at("forces.3") == `{"load":"wind right","force":240.000,"upload":3,"line":13}`
    expect point.json_at("capacity")
      == `{"positive":50.000,"negative":1000.000,"upload":2,"line":4}`
    expect cy.get("{pier}/axial/1").status() == 404 and cy.get("{pier}/shear/0").status() == 404
  })
}

test "a combination that doesn't govern can be broken down too" {
  with_bridge((ann, cy) => {
    _ = revise(ann)
    point = cy.get("{pier}/axial/0?combination=Strength")
    expect point.json_at("high.force") == "-375.000"
    expect point.json_at("high.left_out") == `[{"load":"traffic","reason":"does_not_worsen"}]`
    expect cy.get("{pier}/axial/0?combination=Quake").status() == 404
  })
}

test "an incomplete point says what it lacks, and shows no extreme" {
  with_bridge((ann, cy) => {
    _ = revise(ann, forces: [forces_where(line => not line.ends_with("240"))])
    point = cy.get("{pier}/axial/0")
    expect point.json_at("missing_loads") == `["wind right"]`
    expect point.json_at("high") == "null" and point.json_at("point.usage") == "null"
  })
}

test "a member whose name looks like another's point has its own drill-down" {
  with_bridge((ann, cy) => {
    _ = revise(ann, w_alone(), "G,0,M,100,100\nG/M/0,0,M,100,100", ["G,0,M,w,10\nG/M/0,0,M,w,90"])
    members = "/bridges/1/revisions/1/members"
    expect cy.get("{members}/G/M/0").json_at("high.force") == "10.000"
    expect columns(cy.get("{members}/G%2FM%2F0"), "points", ["usage.share"]) == "0.900"
    expect cy.get("{members}/G%2FM%2F0/M/0").json_at("high.force") == "90.000"
  })
}

test "a point with just a force is broken down, and one with just capacities isn't" {
  with_bridge((ann, cy) => {
    _ = revise(ann, w_alone(), "G,0,M,100,100", ["G,2.5,M,w,10"])
    moment = "/bridges/1/revisions/1/members/G/M"
    loaded = cy.get("{moment}/2.500")
    expect loaded.json_at("capacity") == "null" and loaded.json_at("point.usage") == "null"
    expect loaded.json_at("missing_loads") == "[]"
    expect sum_in(loaded, :high) == "10.000 = w 1.0000 10.000"
    expect sum_in(loaded, :low) == "10.000 = w 1.0000 10.000"
    expect cy.get("{moment}/2.500?combination=X").status() == 404

    for query in ["", "?combination=X"] {
      unloaded = cy.get("{moment}/0{query}")
      expect unloaded.json_at("missing_loads") == `["w"]`
      expect unloaded.json_at("high") == "null" and unloaded.json_at("low") == "null"
    }
  })
}
