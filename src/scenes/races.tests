// Writes that arrive at the same time.
import tasks
import server/scenarios { Reply, TestClient }
import server/test_db
import ./helpers {
  add_bridge, example_capacities, example_combinations, example_forces, hire,
  leave_out_crowd_and_traffic, post_revision, revise, run_sql, sign, upload_capacities,
  upload_combinations, upload_forces, with_bridge,
}

with scenarios

test "files that are uploaded at once are each saved whole" {
  with_bridge((ann, _) => {
    ids = tasks.map_index(3, _ => upload_forces(ann, example_forces).int_at("id"))
    expect Set.of(ids).size == 3 and test_db.rows("select line from force").size == 36
  })
}

test "revisions that are made at once each get their own number" {
  with_bridge((ann, _) => {
    _ = revise(ann)
    numbers = tasks.map_index(3, _ => post_revision(ann, 1, 2, [3]).int_at("number"))
    expect numbers.sorted() == [2, 3, 4]
  })
}

test "when two checkers sign at once, only one does" {
  with_bridge((ann, cy) => {
    _ = revise(ann)
    checkers = [cy, hire("di", :checker)]
    statuses = tasks.map_index(2, at => sign(checkers[at], 1).status())
    expect statuses.sorted() == [201, 409]
    winner = if statuses[0] == 201 { "cy" } else { "di" }
    expect ann.get("/bridges/1/revisions/1").text_at("sign_off.checker") == winner
  })
}

test "of checkers who sign at once, the one who signs has named the unused loads" {
  with_bridge((ann, cy) => {
    leave_out_crowd_and_traffic(ann)
    checkers = [cy, hire("di", :checker), hire("ed", :checker)]
    named: List<List<Text>> = [["crowd"], ["crowd", "traffic"], ["traffic", "crowd"]]
    statuses = tasks.map_index(3, at => sign(checkers[at], 1, named[at]).status())
    expect statuses[0] == 409 and statuses.sorted() == [201, 409, 409]
    winner = if statuses[1] == 201 { "di" } else { "ed" }
    expect ann.get("/bridges/1/revisions/1").text_at("sign_off.checker") == winner
  })
}

type Write = bridge | combinations | capacities | forces | revision | sign_off

// Each has a number of its own, from 1, and nothing about it clashes with another.
fn Write.send(self, number: Int, analyst: TestClient, checker: TestClient) -> Reply {
  match self {
    :bridge => add_bridge(analyst, "Bridge {number}")
    :combinations => upload_combinations(analyst, example_combinations)
    :capacities => upload_capacities(analyst, example_capacities)
    :forces => upload_forces(analyst, example_forces)
    :revision => post_revision(analyst, 1, 2, [3])
    :sign_off => sign(checker, number)
  }
}

test "writes that arrive together are all saved, and none is thrown away and done again" (
  writes: [Write; 4],
) {
  set_time_limit(5m)
  with_bridge((ann, cy) => {
    _ = revise(ann)
    for _ in 1..writes.size { _ = post_revision(ann, 1, 2, [3]) }

    // Postgres does this by itself in time, and then scans a small table in place of its index.
    run_sql("analyze")

    statuses = tasks.map_index(writes.size, at => writes[at].send(at + 1, ann, cy).status())
    expect statuses.all(status => status == 201)

    // An id is drawn for each try, so a gap shows that one was thrown away.
    expect test_db.rows("select id from upload where id > (select count(*) from upload)").is_empty()
    expect test_db.rows("select id from bridge where id > (select count(*) from bridge)").is_empty()
  })
}
