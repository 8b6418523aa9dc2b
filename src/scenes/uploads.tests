// Uploading combinations and files. names.tests, choices.tests and actions.tests have more
// refusals.
import server/scenarios
import ../samples { capacity_header, force_header }
import ./helpers {
  example_capacities, example_combinations, example_forces, post_revision, ranking, refuses_field,
  refuses_line, upload_capacities, upload_combinations, upload_file, upload_forces, weight_alone,
  with_bridge,
}

with scenarios

// ## Combinations

test "a checker reads the combinations that an analyst uploaded" {
  with_bridge((ann, cy) => {
    expect upload_combinations(cy, example_combinations).status() == 403
    expect ann.post("/bridges/2/combinations", example_combinations).status() == 404
    expect upload_combinations(ann, example_combinations).int_at("id") == 1
    expect cy.get("/bridges/1/combinations/1").json_at("combinations.1.loads.2")
      == `{"load":"wind right","factor":1.4000,"optional":true}`
    expect cy.get("/bridges/2/combinations/1").status() == 404

    listed = cy.get("/bridges/1/uploads")
    expect listed.text_at("items.0.kind") == "combinations" and listed.int_at("items.0.size") == 2
  })
}

test "bad combinations are refused, with the field that's at fault" {
  with_bridge((ann, _) => {
    for (before, after, field) in [
      (`["wind left"`, `["wind lfet"`, "exclusive[0][0]"),
      ("1.25", "1.00001", "combinations[0].loads[0].factor"),
      ("1.25", "101", "combinations[0].loads[0].factor"),
      ("Storm", "Storm ", "combinations[1].name"),
      (`1.75, "optional"`, `1.75, "optinal"`, "combinations[0].loads[1].optinal"),
    ] {
      reply = upload_combinations(ann, example_combinations.replace(before, after))
      expect refuses_field(reply, field)
    }

    expect ann.get("/bridges/1/uploads").int_at("items.size") == 0
  })
}

// ## Files

test "only an analyst uploads forces and capacities" {
  with_bridge((ann, cy) => {
    expect upload_forces(cy, example_forces).status() == 403
    expect upload_capacities(cy, example_capacities).status() == 403
    expect upload_forces(ann, example_forces).status() == 201
    expect upload_capacities(ann, example_capacities).status() == 201
    listed = cy.get("/bridges/1/uploads")
    expect listed.int_at("items.0.size") == 12 and listed.int_at("items.1.size") == 3
  })
}

test "a file with one bad line saves nothing, and the reply names the line" {
  with_bridge((ann, _) => {
    reply = upload_forces(ann, example_forces.replace("240", "24o"))
    expect reply.status() == 400 and reply.text_at("error").contains("line 13")
    expect reply.text_at("field") == "force"
    expect ann.get("/bridges/1/uploads").int_at("items.size") == 0
  })
}

test "of a file's faults, a bad number is named first, then a member, a load and a second value" {
  with_bridge((ann, _) => {
    rows = ["G,0,M,w,1", "G,0,M,w,2", "G,1,M,w\u{200b},1", "G//A,0,M,w,1", "G,2,M,w,x"]
    for (last_line, field) in [(6, "force"), (5, "member"), (4, "load")] {
      reply = upload_forces(ann, rows[..last_line - 1].join("\n"))
      expect refuses_field(reply, field) and refuses_line(reply, last_line)
    }

    repeated = upload_forces(ann, rows[..2].join("\n"))
    expect repeated.status() == 400
    expect repeated.text_at("error") == "line 3 gives a second value for line 2"
  })
}

// The capacities and the forces of three girders, with these notes for G2 and G3.
fn noted_files(second: Str, third: Str) -> (Text, Text) {
  limits = """
    {capacity_header},note
    G1,0,M,100,100,sheet 4
    G2,0,M,100,100,{second}
    G3,0,M,100,100,{third}
    """
  loads = """
    {force_header},note
    G1,0,M,weight,10,run 7
    G2,0,M,weight,20,{second}
    G3,0,M,weight,900,{third}
    """
  (limits, loads)
}

test "ditto marks in a column of notes don't lose a member" {
  with_bridge((ann, cy) => {
    (limits, loads) = noted_files(`"`, `"`)
    for ending in ["\n", "\r\n"] {
      expect refuses_line(upload_file(ann, "capacities", limits.replace("\n", ending)), 3)
      expect refuses_line(upload_file(ann, "forces", loads.replace("\n", ending)), 3)
    }

    expect ann.get("/bridges/1/uploads").int_at("items.size") == 0

    (quoted_limits, quoted_loads) = noted_files(`""""`, `"a, b"`)
    expect upload_combinations(ann, weight_alone).status() == 201
    expect upload_file(ann, "capacities", quoted_limits).status() == 201
    expect upload_file(ann, "forces", quoted_loads).status() == 201
    expect post_revision(ann, 1, 2, [3]).status() == 201
    expect ranking(cy.get("/bridges/1/revisions/1"))
      == "G3 failing 9.000, G2 passing 0.200, G1 passing 0.100"
  })
}

test "a note or a header over two lines is refused, with the line where it starts" {
  with_bridge((ann, _) => {
    for (rest, line) in [
      (",note\nG,0,M,w,1,\"see\nsheet 4\"\n", 2),
      (",\"\nG,0,M,w,1,\"\nG,1,M,w,1,x\n", 1),
    ] {
      expect refuses_line(upload_file(ann, "forces", "{force_header}{rest}"), line)
    }

    expect ann.get("/bridges/1/uploads").int_at("items.size") == 0
  })
}
