// What the scenes in this folder share. A scene runs the real server beside its own database, on a
// simulated network and clock. A helper that only one subject needs is in that subject's file,
// and drawn.tests has those that generate revisions.
import json { Json }
import sql
import server/db { Schema }
import server/scenarios { Reply, TestClient, as_user }
import server/test_db
import ../access { Role }
import ../amounts { Extreme }
import ../database
import ../main
import ../members { Member }
import ../samples { capacity_file, force_file }
import ../uploads { Sources }

// ## The server and its people

const admin_token: Str = "the admin's token for tests"

pub fn with_server(scene: fn()) { with_database(database.Migrations.steps, [], scene) }

// The database starts with just these migrations, and then these rows.
pub fn with_database(migrations: [db.Step], rows: [Sql], scene: fn()) {
  test_db.run(main.main, migrations, settings: ["ADMIN_TOKEN={admin_token}"], inserts: rows, scene)
}

pub fn with_token(name: Str, token: Str) -> TestClient {
  as_user(name).with_header("authorization", "Bearer {token}")
}

pub fn admin() -> TestClient { with_token("admin", admin_token) }

pub fn hire(name: Str, role: Role) -> TestClient {
  body = json.object().text("name", name).text("role", role.name).finish()
  id = admin().post("/accounts", body).int_at("id")
  with_token(name, admin().post("/accounts/{id}/token", "").text_at("token"))
}

pub fn add_bridge(client: TestClient, name: Str) -> Reply {
  client.post("/bridges", json.object().text("name", name).text("units", "kN, m").finish())
}

// Bridge 1 is there, and the scene gets an analyst and a checker.
pub fn with_bridge(scene: fn(TestClient, TestClient)) {
  with_server(() => {
    (ann, cy) = (hire("ann", :analyst), hire("cy", :checker))
    expect add_bridge(ann, "Mill Road").int_at("id") == 1
    scene(ann, cy)
  })
}

// ## README.md's example
// Here and below, capacities and forces are given as rows, without their file's header.

pub const example_combinations: Str = `
  {"exclusive": [["wind left", "wind right"]],
   "combinations": [
    {"name": "Strength", "loads": [
      {"load": "weight", "factor": 1.25},
      {"load": "traffic", "factor": 1.75, "optional": true}]},
    {"name": "Storm", "loads": [
      {"load": "weight", "factor": 0.9},
      {"load": "wind left", "factor": 1.4, "optional": true},
      {"load": "wind right", "factor": 1.4, "optional": true}]}]}
  `

pub const example_capacities: Str = """
  G1,0,shear,400,400
  G1,10,moment,2000,500
  Pier 1/A,0,axial,50,1000
  """

pub const example_forces: Str = """
  G1,0,shear,weight,100
  G1,0,shear,traffic,60
  G1,0,shear,wind left,5
  G1,0,shear,wind right,-5
  G1,10,moment,weight,800
  G1,10,moment,traffic,400
  G1,10,moment,wind left,30
  G1,10,moment,wind right,-20
  Pier 1/A,0,axial,weight,-300
  Pier 1/A,0,axial,traffic,-100
  Pier 1/A,0,axial,wind left,200
  Pier 1/A,0,axial,wind right,240
  """

pub fn forces_where(keeps: fn(Str) -> Bool) -> Text {
  example_forces.lines().filter(keeps).join("\n")
}

pub const pier: Str = "/bridges/1/revisions/1/members/Pier%201%2FA"

// ## Smaller inputs

pub const weight_alone: Str =
  `{"combinations": [{"name": "Dead", "loads": [{"load": "weight", "factor": 1}]}]}`

pub fn w_alone() -> Text { combinations([`{"load": "w", "factor": 1}`]) }

pub const ample: Str = "G1,0,moment,1000,1000"

pub const c_capacities: Str = "C,0,moment,100,100\nC,0,shear,100,100"

// Rows for G1's moment, from forces such as "deck,100 wind,-5".
pub fn moments(given: Str, position: Int = 0) -> Text {
  given.words().map(force => "G1,{position},moment,{force}").join("\n")
}

// An upload of the combination U, and of V too if it's given any loads. Each load is in JSON.
pub fn combinations(u: [Text], v: [Text] = [], exclusive: Str = "") -> Text {
  second = if v.is_empty() { "" } else { ",{combination("V", v)}" }
  "\{\"combinations\":[{combination("U", u)}{second}],\"exclusive\":[{exclusive}]}"
}

pub fn combination(name: Str, loads: [Text]) -> Text {
  "\{\"name\":{json.quote(name)},\"loads\":[{loads.join(",")}]}"
}

// Each of these is a load that can lead, and leaves its action out if that's empty.
pub fn tandem(action: Str) -> Text { leading_load("tandem", "1.0125", action) }

pub fn lane(action: Str) -> Text { leading_load("lane", "0.5400", action) }

pub fn leading_load(load: Str, factor: Str, action: Str) -> Text {
  named = if action.is_empty() { "" } else { ",\"action\":{json.quote(action)}" }
  "\{\"load\":\"{load}\",\"factor\":{factor},\"optional\":true,\"leading_factor\":1.3500{named}}"
}

// ## Writes

pub fn upload_combinations(client: TestClient, written: Str) -> Reply {
  client.post("/bridges/1/combinations", written)
}

pub fn upload_capacities(client: TestClient, rows: Str) -> Reply {
  upload_file(client, "capacities", capacity_file(rows))
}

pub fn upload_forces(client: TestClient, rows: Str) -> Reply {
  upload_file(client, "forces", force_file(rows))
}

pub fn upload_file(client: TestClient, kind: Str, file: Str) -> Reply {
  client.with_header("content-type", "text/csv").call_with_bytes("POST", "/bridges/1/{kind}", file)
}

pub fn post_revision(
  analyst: TestClient,
  combinations_id: Int,
  capacities_id: Int,
  force_ids: List<Int>,
) -> Reply {
  sources = json.object()
    .put("combinations", combinations_id)
    .put("capacities", capacities_id)
    .put("forces", force_ids)
  analyst.post("/bridges/1/revisions", json.object().object("uploads", sources).finish())
}

// Uploads the combinations, the capacities and then each file of forces. Makes a revision of them,
// and returns its number.
pub fn revise(
  analyst: TestClient,
  written: Str = example_combinations,
  capacities: Str = example_capacities,
  forces: [Str] = [example_forces],
) -> Int {
  combinations_id = upload_combinations(analyst, written).int_at("id")
  capacities_id = upload_capacities(analyst, capacities).int_at("id")
  force_ids = forces.map(rows => upload_forces(analyst, rows).int_at("id"))
  made = post_revision(analyst, combinations_id, capacities_id, force_ids)
  expect made.status() == 201
  made.int_at("number")
}

// Makes a revision in which those two loads have forces, and are in no combination.
pub fn leave_out_crowd_and_traffic(
  analyst: TestClient,
  capacity_rows: Str = "G1,0,moment,200,200",
) {
  rows = "G1,0,moment,weight,100\nG1,0,moment,traffic,80\nG1,0,moment,crowd,10"
  _ = revise(analyst, weight_alone.replace("1", "1.25"), capacity_rows, [rows])
}

data SignOffBody is Json { accept_unused_loads: List<Text>?, comment: Text? }

// A field that's none is left out of the request.
pub fn sign(
  client: TestClient,
  number: Int,
  accepting: List<Text>? = none,
  comment: Text? = none,
) -> Reply {
  body = json.encode(SignOffBody { accept_unused_loads: accepting, comment })
  client.post("/bridges/1/revisions/{number}/sign-off", body)
}

// ## Reads, and what their replies show

pub fn by_effect(client: TestClient, number: Int, effect: Str) -> Reply {
  client.get("/bridges/1/revisions/{number}?effect={effect}")
}

pub fn moment_in(client: TestClient, number: Int, rest: Str = "0") -> Reply {
  client.get("/bridges/1/revisions/{number}/members/G1/moment/{rest}")
}

// These fields of one object in a reply, without their quotes.
pub fn fields_at(reply: Reply, path: Str, fields: [Str]) -> Text {
  fields.map(field => reply.json_at("{path}.{field}")).join(" ").replace(`"`, "")
}

// The same for each item in a list.
pub fn columns(reply: Reply, list: Str, fields: [Str]) -> Text {
  List
    .filled_by(reply.int_at("{list}.size"), at => fields_at(reply, "{list}.{at}", fields))
    .join(", ")
}

// Each member's name, status and share, in order.
pub fn ranking(summary: Reply) -> Text {
  json.decode<List<Member>>(summary.json_at("members"))
    .map(member => {
      share = member.governing.map(usage => "{usage.share}") else "null"
      "{member.name} {member.status.name} {share}"
    })
    .join(", ")
}

// A breakdown's force, and each contribution's load, factor and amount.
pub fn sum_in(point: Reply, extreme: Extreme) -> Text {
  parts = columns(point, "{extreme.name}.contributions", ["load", "factor", "amount"])
  "{point.json_at("{extreme.name}.force")} = {parts}"
}

// Compares a revision with the first.
pub fn member_changes(client: TestClient, number: Int) -> Text {
  changes_in(client.get("/bridges/1/comparison?before=1&after={number}"), "members", "name")
}

// One entry of a comparison. `changed` and `share_change` are in JSON.
pub data Entry { key: Text, changed: Text, share_change: Text }

// An entry's key is these fields of its `after`, or else of its `before`.
pub fn entries_in(reply: Reply, list: Str, key_fields: [Str]) -> List<Entry> {
  List.filled_by(reply.int_at("{list}.changes.size"), at => {
    entry = "{list}.changes.{at}"
    side = if reply.json_at("{entry}.after") == "null" { "before" } else { "after" }
    Entry {
      key: fields_at(reply, "{entry}.{side}", key_fields),
      changed: reply.json_at("{entry}.changed"),
      share_change: reply.json_at("{entry}.share_change"),
    }
  })
}

// A comparison's entries in one line, and then the count of the rest.
pub fn changes_in(reply: Reply, list: Str, key_field: Str) -> Text {
  entries = entries_in(reply, list, [key_field])
    .map(entry => "{entry.key} {entry.changed.replace(`"`, "")} {entry.share_change}; ")
  "{entries.join("")}{reply.int_at("{list}.unchanged")} unchanged"
}

pub fn refuses_field(reply: Reply, field: Str) -> Bool {
  reply.status() == 400 and reply.text_at("field") == field
}

pub fn refuses_line(reply: Reply, line: Int) -> Bool {
  reply.status() == 400 and reply.text_at("error").ends_with("on line {line}")
}

// A summary for one effect has the whole one's other fields.
pub fn expect_whole_revision(part: Reply, whole: Reply) {
  for field in ["bridge", "revision", "sign_off", "unused_loads"] {
    expect part.json_at(field) == whole.json_at(field)
  }
}

// Revision 1 has C with a moment of 300, and no force for its shear. This adds one that has both.
pub fn expect_null_range(analyst: TestClient) {
  rows = "C,0,moment,weight,300\nC,0,shear,weight,1"
  _ = revise(analyst, weight_alone, c_capacities, [rows])
  last = analyst.get("/bridges/1/revisions").int_at("items.size")
  for (path, entry) in [
    ("revisions/1", "members.0.effects.1"),
    ("revisions/1?effect=shear", "members.0.effects.0"),
    ("revisions/1/members/C", "member.effects.1"),
    ("comparison?before=1&after={last}", "members.changes.0.before.effects.1"),
    ("comparison?before={last}&after=1", "members.changes.0.after.effects.1"),
  ] {
    expect analyst.get("/bridges/1/{path}").json_at(entry) == `{"effect":"shear","range":null}`
  }

  expect analyst.get("/bridges/1/revisions/1").json_at("members.0.effects.0")
    == `{"effect":"moment","range":{"high":{"force":300.000,"position":0.000,"combination":"Dead"},`
      + `"low":{"force":300.000,"position":0.000,"combination":"Dead"}}}`
}

// ## The database

// Runs a statement behind the server's back. It fails, and so does the test, if that's refused.
pub fn run_sql(statement: sql.Statement) {
  with db.Pool = db.new_pool(), db.Db = test_db.of_scene() { _ = db.execute(statement) }
}

// Returns why the statement was refused, which names the rule that it broke.
pub fn refusal(statement: sql.Statement) -> Text {
  run_sql(statement) catch e { return "{e.detail()}" }
  "it wasn't refused"
}

// Adds a revision 9 that has revision 1's members, with these counts and these uploads.
pub fn copy_revision(counts: [Int; 4], sources: Sources) -> sql.Statement {
  """
    with members as (
      insert into member_result select 1, 9, name, rank, result from member_result where revision = 1)
    insert into revision values (
      1, 9, '', {sources.combinations}, {sources.capacities}, {sources.forces}::bigint[], array[]::text[],
      {counts[0]}, {counts[1]}, {counts[2]}, {counts[3]}, 2)
    """
}
