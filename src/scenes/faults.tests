// What happens when something goes wrong: a request is cut off, or saved figures can't be trusted.
import sim
import server/scenarios { Reply, TestClient, wait }
import server/test_db
import ../uploads { Sources }
import ./helpers {
  by_effect, copy_revision, example_forces, post_revision, revise, run_sql, upload_forces,
  with_bridge,
}

with scenarios

// ## Retries

// A request that's cut off from the database can't free its idempotency key, so a repeat is told to
// come back until the hold on that key runs out.
fn after_any_hold(send: fn() -> Reply) -> Reply {
  reply = send()
  if reply.status() != 503 { return reply }
  expect reply.header("retry-after") == "1"
  wait(30s)
  send()
}

test "a retried upload is saved once and whole, whatever fails" {
  set_time_limit(5m)
  with_bridge((ann, _) => {
    retrying = ann.with_header("idempotency-key", "k")
    _ = simulate(() => upload_forces(retrying, example_forces))
    expect after_any_hold(() => upload_forces(retrying, example_forces)).status() == 201
    expect ann.get("/bridges/1/uploads").int_at("items.size") == 1
    expect test_db.rows("select line from force").size == 12
  })
}

test "a retried revision is saved once and whole, whatever fails" {
  set_time_limit(5m)
  with_bridge((ann, _) => {
    _ = revise(ann)
    retrying = ann.with_header("idempotency-key", "k")
    _ = simulate(() => post_revision(retrying, 1, 2, [3]))
    expect after_any_hold(() => post_revision(retrying, 1, 2, [3])).int_at("number") == 2
    expect ann.get("/bridges/1/revisions").int_at("items.size") == 2
    expect ann.get("/bridges/1/revisions/2").int_at("members.size") == 2
  })
}

// ## Saved lines that the uploads don't give

// Revision 9 has revision 1's saved lines and revision 2's forces, which differ in the pier. The
// scene gets a checker.
fn with_forged_revision(scene: fn(TestClient)) {
  sim.allow_panics(1)  // That's how a request is refused, since only a bug could cause this.
  with_bridge((ann, cy) => {
    _ = revise(ann)
    _ = revise(ann, forces: [example_forces.replace("240", "241")])
    run_sql(copy_revision([1, 0, 1, 0], Sources { combinations: 1, capacities: 2, forces: [6] }))
    scene(cy)
  })
}

test "a member whose saved line differs isn't counted as unchanged, even if its uploads are" {
  with_forged_revision(cy => {
    expect cy.get("/bridges/1/comparison?before=2&after=9").status() == 500
  })
}

test "a drill-down is refused if the uploads don't give the saved result" {
  with_forged_revision(cy => {
    path = "/bridges/1/revisions/9/members"
    expect cy.get("{path}/G1").status() == 200
    expect cy.get(each("{path}/Pier%201%2FA", "{path}/Pier%201%2FA/axial/0")).status() == 500
  })
}

test "an effect's summary is refused if the uploads don't give a listed member's saved result" {
  with_forged_revision(cy => {
    expect by_effect(cy, 9, "shear").status() == 200 and by_effect(cy, 9, "axial").status() == 500
  })
}
