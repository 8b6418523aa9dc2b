// What older builds saved is still read and used. Their rows are written out as they saved them, so
// don't make them from today's code.
import sql
import server/db { Schema }
import server/scenarios { TestClient }
import ../database
import ./helpers {
  by_effect, columns, combinations, expect_null_range, expect_whole_revision, lane, member_changes,
  moment_in, pier, post_revision, ranking, refusal, revise, run_sql, sign, sum_in, tandem,
  weight_alone, with_bridge, with_database, with_token,
}

with scenarios

const mill_road: Sql = "insert into bridge (name, units) values ('Mill Road', 'kN, m')"

// The server starts on what an older build left: an analyst and a checker, whom the scene gets, a
// bridge, its uploads and revisions, and a signature.
fn with_older_data(
  revisions: Sql,
  signature: Sql,
  bridge: Sql = mill_road,
  migrations: [db.Step] = database.Migrations.steps,
  scene: fn(TestClient, TestClient),
) {
  accounts: Sql = `
    insert into account (name, role, token_hash)
    values ('ann', 'analyst', sha256('ann')), ('cy', 'checker', sha256('cy'))
    `
  with_database(migrations, [accounts, bridge, revisions, signature], () => {
    scene(with_token("ann", "ann"), with_token("cy", "cy"))
  })
}

// ## A token for the first admin

test "an upgrade ends a token that was stored for the first admin, and no other" {
  earlier = database.Migrations.steps[..31]  // up to end_first_admins_stored_token
  inserts: [Sql; 2] = [
    "update account set token_hash = sha256('issued earlier')",
    "insert into account (name, role, token_hash) values ('bo', 'admin', sha256('kept'))",
  ]

  with_database(earlier, inserts, () => {
    expect with_token("earlier", "issued earlier").get("/bridges").status() == 401
    expect with_token("bo", "kept").get("/bridges").status() == 200
    expect refusal("update account set token_hash = 'x' where id = 1")
      .contains("first_admin_has_no_stored_token")
  })
}

// ## Before unused loads had to be accepted

// Revision 1 has a force for a crowd, which is in no combination.
const earlier_unused_load: Sql = `
  with uploads as (
      insert into upload (bridge_id, kind, size, uploaded_by)
      values (1, 'combinations', 1, 2), (1, 'capacities', 1, 2), (1, 'forces', 2, 2)),
    written as (
      insert into combination_set values (1,
        '{"combinations": [{"name": "Dead", "loads": [{"load": "weight", "factor": 1}]}]}')),
    limits as (insert into capacity values (2, 2, 'G1', 0, 'moment', 100, 100)),
    forces as (
      insert into force
      values (3, 2, 'G1', 0, 'moment', 'weight', 1), (3, 3, 'G1', 0, 'moment', 'crowd', 7)),
    made as (insert into revision values (1, 1, '', 1, 2, array[3], array['crowd'], 0, 0, 1, 0, 2))
  insert into member_result values (1, 1, 'G1', 1,
    '{"name": "G1", "status": "passing", "points": 1, "incomplete_points": 0,
      "governing": {"share": 0.010, "capacity": 100.000, "effect": "moment", "extreme": "high",
        "worst": {"force": 1.000, "position": 0.000, "combination": "Dead"}},
      "effects": [{"effect": "moment", "range": {
        "high": {"force": 1.000, "position": 0.000, "combination": "Dead"},
        "low": {"force": 1.000, "position": 0.000, "combination": "Dead"}}}]}')
  `

test "a signature from before unused loads had to be accepted stands" {
  migrations = database.Migrations.steps[..33]  // up to add_accepted_unused_loads
  signature: Sql = "insert into sign_off values (1, 1, 3, '')"
  with_older_data(earlier_unused_load, signature, migrations: migrations, (ann, cy) => {
    summary = cy.get("/bridges/1/revisions/1")
    expect summary.json_at("unused_loads") == `["crowd"]`
    expect summary.text_at("sign_off.checker") == "cy"
    expect summary.json_at("sign_off.accepted_unused_loads") == "null"
    expect sign(cy, 1, ["crowd"]).text_at("code") == "already_signed"

    // And its revision can be compared with a new one.
    _ = revise(ann, weight_alone, "G1,0,moment,100,100", ["G1,0,moment,weight,1"])
    expect member_changes(cy, 2) == "G1 [forces] 0.000; 0 unchanged"
  })
}

// ## Before combinations had choices

// README.md's example, as the build from before combinations had choices saved it.
const earlier_example: Sql = `
  with uploads as (
      insert into upload (bridge_id, kind, size, uploaded_by)
      values (1, 'combinations', 2, 2), (1, 'capacities', 3, 2), (1, 'forces', 12, 2)),
    written as (
      insert into combination_set values (1,
        '{"exclusive": [["wind left", "wind right"]], "combinations": [
          {"name": "Strength", "loads": [
            {"load": "weight", "factor": 1.2500, "optional": false},
            {"load": "traffic", "factor": 1.7500, "optional": true}]},
          {"name": "Storm", "loads": [
            {"load": "weight", "factor": 0.9000, "optional": false},
            {"load": "wind left", "factor": 1.4000, "optional": true},
            {"load": "wind right", "factor": 1.4000, "optional": true}]}]}')),
    limits as (
      insert into capacity values
        (2, 2, 'G1', 0, 'shear', 400, 400), (2, 3, 'G1', 10, 'moment', 2000, 500),
        (2, 4, 'Pier 1/A', 0, 'axial', 50, 1000)),
    forces as (
      insert into force values
        (3, 2, 'G1', 0, 'shear', 'weight', 100), (3, 3, 'G1', 0, 'shear', 'traffic', 60),
        (3, 4, 'G1', 0, 'shear', 'wind left', 5), (3, 5, 'G1', 0, 'shear', 'wind right', -5),
        (3, 6, 'G1', 10, 'moment', 'weight', 800), (3, 7, 'G1', 10, 'moment', 'traffic', 400),
        (3, 8, 'G1', 10, 'moment', 'wind left', 30), (3, 9, 'G1', 10, 'moment', 'wind right', -20),
        (3, 10, 'Pier 1/A', 0, 'axial', 'weight', -300),
        (3, 11, 'Pier 1/A', 0, 'axial', 'traffic', -100),
        (3, 12, 'Pier 1/A', 0, 'axial', 'wind left', 200),
        (3, 13, 'Pier 1/A', 0, 'axial', 'wind right', 240)),
    made as (insert into revision values (1, 1, '', 1, 2, array[3], array[]::text[], 1, 0, 1, 0, 2))
  insert into member_result values
    (1, 1, 'Pier 1/A', 1,
      '{"name": "Pier 1/A", "status": "failing", "points": 1, "incomplete_points": 0,
        "governing": {"share": 1.320, "capacity": 50.000, "effect": "axial", "extreme": "high",
          "worst": {"force": 66.000, "position": 0.000, "combination": "Storm"}},
        "effects": [{"effect": "axial", "range": {
          "high": {"force": 66.000, "position": 0.000, "combination": "Storm"},
          "low": {"force": -550.000, "position": 0.000, "combination": "Strength"}}}]}'),
    (1, 1, 'G1', 2,
      '{"name": "G1", "status": "passing", "points": 2, "incomplete_points": 0,
        "governing": {"share": 0.850, "capacity": 2000.000, "effect": "moment", "extreme": "high",
          "worst": {"force": 1700.000, "position": 10.000, "combination": "Strength"}},
        "effects": [
          {"effect": "moment", "range": {
            "high": {"force": 1700.000, "position": 10.000, "combination": "Strength"},
            "low": {"force": 692.000, "position": 10.000, "combination": "Storm"}}},
          {"effect": "shear", "range": {
            "high": {"force": 230.000, "position": 0.000, "combination": "Strength"},
            "low": {"force": 83.000, "position": 0.000, "combination": "Storm"}}}]}')
  `

// That example is there and signed, and the scene gets an analyst.
fn with_earlier_example(scene: fn(TestClient)) {
  signature: Sql = "insert into sign_off values (1, 1, 3, '', now(), array[]::text[])"
  with_older_data(earlier_example, signature, (ann, _) => scene(ann))
}

test "a revision that was signed before combinations had choices reads as it did" {
  with_earlier_example(ann => {
    summary = ann.get("/bridges/1/revisions/1")
    expect summary.text_at("sign_off.checker") == "cy"
    expect columns(summary, "members", ["name", "governing.share"]) == "Pier 1/A 1.320, G1 0.850"
    expect ann.get("{pier}/axial/0").json_at("high")
      == `{"combination":"Storm","leading":null,"force":66.000,"contributions":[`
        + `{"load":"weight","force":-300.000,"factor":0.9000,"reversed":false,"amount":-270.000},`
        + `{"load":"wind right","force":240.000,"factor":1.4000,"reversed":false,"amount":336.000}],`
        + `"left_out":[{"load":"wind left","reason":"excluded_by_another"}]}`
    expect sum_in(moment_in(ann, 1, "10"), :low)
      == "692.000 = weight 0.9000 720.000, wind right 1.4000 -28.000"

    expect post_revision(ann, 1, 2, [3]).int_at("number") == 2
    expect ann.get("/bridges/1/revisions/2").json_at("members") == summary.json_at("members")
    expect member_changes(ann, 2) == "2 unchanged"
  })
}

test "a revision that was signed earlier can be ranked by one effect" {
  with_earlier_example(ann => {
    (shear, axial) = (by_effect(ann, 1, "shear"), by_effect(ann, 1, "axial"))
    expect ranking(shear) == "G1 passing 0.575" and ranking(axial) == "Pier 1/A failing 1.320"
    expect shear.text_at("members.0.governing.extreme") == "high"
    expect shear.json_at("members.0.governing.worst")
      == `{"force":230.000,"position":0.000,"combination":"Strength"}`
    for reply in [shear, axial] {
      expect reply.text_at("sign_off.checker") == "cy"
      expect_whole_revision(reply, ann.get("/bridges/1/revisions/1"))
    }
  })
}

// ## Before the rules for new names and actions

test "a saved name that a new upload couldn't have is still read" {
  with_bridge((ann, cy) => {
    _ = revise(ann)
    run_sql("""
      with added as (
        insert into upload (bridge_id, kind, size, uploaded_by) values (1, 'forces', 1, 2) returning id)
      insert into force select id, 2, 'G1' || chr(160), 0, 'shear', 'weight', 1 from added
      """)
    expect post_revision(ann, 1, 2, [3, 4]).int_at("number") == 2
    expect cy.get("/bridges/1/revisions/2/members/G1%C2%A0/shear/0").int_at("forces.size") == 1
  })
}

// Revision 1 has C, whose shear has no range. Revision 2 has a mistyped action, and a member whose
// name begins with U+FE0F.
const earlier_slips: Sql = `
  with uploads as (
      insert into upload (bridge_id, kind, size, uploaded_by) values
        (1, 'combinations', 1, 2), (1, 'capacities', 2, 2), (1, 'forces', 1, 2),
        (1, 'combinations', 1, 2), (1, 'capacities', 1, 2), (1, 'forces', 2, 2)),
    written as (
      insert into combination_set values
        (1, '{"exclusive": [], "combinations": [{"name": "Dead", "loads": [
          {"load": "weight", "factor": 1.0000, "optional": false}]}]}'),
        (4, '{"exclusive": [], "combinations": [{"name": "U", "loads": [
          {"load": "tandem", "factor": 1.0125, "optional": true, "leading_factor": 1.3500, "action": "traffic"},
          {"load": "lane", "factor": 0.5400, "optional": true, "leading_factor": 1.3500, "action": "Traffic"}]}]}')),
    limits as (
      insert into capacity values
        (2, 2, 'C', 0, 'moment', 100, 100), (2, 3, 'C', 0, 'shear', 100, 100),
        (5, 2, chr(65039) || 'G', 0, 'M', 160, 160)),
    forces as (
      insert into force values
        (3, 2, 'C', 0, 'moment', 'weight', 300),
        (6, 2, chr(65039) || 'G', 0, 'M', 'tandem', 80), (6, 3, chr(65039) || 'G', 0, 'M', 'lane', 50)),
    made as (
      insert into revision values
        (1, 1, '', 1, 2, array[3], array[]::text[], 1, 0, 0, 1, 2),
        (1, 2, '', 4, 5, array[6], array[]::text[], 0, 0, 1, 0, 2))
  insert into member_result values
    (1, 1, 'C', 1,
      '{"name": "C", "status": "failing", "points": 2, "incomplete_points": 1,
        "governing": {"share": 3.000, "capacity": 100.000, "effect": "moment", "extreme": "high",
          "worst": {"force": 300.000, "position": 0.000, "combination": "Dead"}},
        "effects": [
          {"effect": "moment", "range": {
            "high": {"force": 300.000, "position": 0.000, "combination": "Dead"},
            "low": {"force": 300.000, "position": 0.000, "combination": "Dead"}}},
          {"effect": "shear"}]}'),
    (1, 2, chr(65039) || 'G', 1,
      '{"name": "\ufe0fG", "status": "passing", "points": 1, "incomplete_points": 0,
        "governing": {"share": 0.929, "capacity": 160.000, "effect": "M", "extreme": "high",
          "worst": {"force": 148.500, "position": 0.000, "combination": "U"}},
        "effects": [{"effect": "M", "range": {
          "high": {"force": 148.500, "position": 0.000, "combination": "U"},
          "low": {"force": 0.000, "position": 0.000, "combination": "U"}}}]}')
  `

test "what a new upload couldn't have keeps its figures and its signature, and can be used again" {
  bridge: Sql = "insert into bridge (name, units) values ('Mill Road' || chr(1), 'kN, m')"
  signature: Sql = "insert into sign_off values (1, 2, 3, '', now(), array[]::text[])"
  with_older_data(earlier_slips, signature, bridge, (ann, _) => {
    expect_null_range(ann)

    signed = ann.get("/bridges/1/revisions/2")
    expect signed.text_at("bridge.name") == "Mill Road\u{1}"
    expect signed.text_at("sign_off.checker") == "cy"
      and ranking(signed) == "\u{fe0f}G passing 0.929"
    expect sum_in(ann.get("/bridges/1/revisions/2/members/%EF%B8%8FG/M/0"), :high)
      == "148.500 = tandem 1.0125 81.000, lane 1.3500 67.500"
    expect ann.get("/bridges/1/combinations/4").body
      == combinations([tandem("traffic"), lane("Traffic")])

    expect post_revision(ann, 4, 5, [6]).int_at("number") == 4
    expect ann.get("/bridges/1/comparison?before=2&after=4").json_at("members")
      == `{"changes":[],"unchanged":1}`
  })
}
