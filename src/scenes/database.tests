// What the database refuses, whichever route or program asks.
import sql
import server/scenarios
import server/test_db
import ../samples { force_file }
import ../uploads { Sources }
import ./helpers {
  add_bridge, copy_revision, example_forces, forces_where, hire, leave_out_crowd_and_traffic, pier,
  refusal, revise, run_sql, sign, with_bridge,
}

with scenarios

test "the database refuses to change or remove what was signed" {
  with_bridge((ann, cy) => {
    _ = revise(ann)
    _ = sign(cy, 1, comment: "The pier needs tying down.")
    expect refusal("update bridge set units = 'N, mm'").contains("bridge_never_changes")
    expect refusal("update upload set uploaded_by = 3").contains("upload_never_changes")
    expect refusal("update combination_set set written = '[]'")
      .contains("combination_set_never_changes")
    expect refusal("update capacity set positive = 999").contains("capacity_never_changes")
    expect refusal("update force set force = 0").contains("force_never_changes")
    expect refusal("update revision set failing = 0").contains("revision_never_changes")
    expect refusal("update member_result set rank = 9").contains("member_result_never_changes")
    expect refusal("update sign_off set comment = ''").contains("sign_off_never_changes")
    expect refusal("delete from combination_set").contains("combination_set_is_kept")
    expect refusal("delete from capacity").contains("capacity_is_kept")
    expect refusal("delete from force").contains("force_is_kept")
    expect refusal("delete from member_result").contains("member_result_is_kept")
    expect refusal("delete from sign_off").contains("sign_off_is_kept")
    expect refusal("truncate force") == "it failed"  // This refusal doesn't name its rule.
    expect test_db.rows("select line from force").size == 12
  })
}

test "the database refuses to add to an old upload or revision" {
  with_bridge((ann, cy) => {
    _ = revise(ann)
    _ = sign(cy, 1)
    signed = cy.get("/bridges/1/revisions/1").body

    // Uploads 1, 2 and 3 are the combinations, the capacities and the forces.
    for id in 1..=3 {
      expect refusal("insert into force values ({id}, 99, 'G9', 0, 'shear', 'weight', 1)")
        .contains("upload_takes_no_later_rows")
      expect refusal("insert into capacity values ({id}, 99, 'G9', 0, 'shear', 1, 1)")
        .contains("upload_takes_no_later_rows")
    }

    expect refusal("insert into combination_set select 3, written from combination_set")
      .contains("upload_has_its_combinations")
    expect refusal(
      "insert into member_result select 1, 1, 'G9', 3, result from member_result limit 1"
    ).contains("revision_counts_its_members")
    expect refusal("insert into member_result values (1, 1, 'G9', 3, 'null')")
      .contains("revision_counts_its_members")
    expect cy.get("/bridges/1/revisions/1").body == signed
  })
}

// Adds an upload of this kind and size, with one force and perhaps a capacity.
fn add_upload(kind: Str, size: Int, has_capacity: Bool = false) -> sql.Statement {
  """
    with added as (
        insert into upload (bridge_id, kind, size, uploaded_by) values (1, {kind}, {size}, 2) returning id),
      limits as (insert into capacity select id, 2, 'G1', 0, 'shear', 1, 1 from added where {has_capacity})
    insert into force select id, 2, 'G1', 0, 'shear', 'weight', 1 from added
    """
}

test "the database refuses an upload that doesn't have just the rows that it says" {
  with_bridge((_, _) => {
    for (kind, size) in [("forces", 0), ("forces", 2), ("capacities", 1)] {
      expect refusal(add_upload(kind, size)).contains("upload_has_its_rows")
    }

    expect refusal(add_upload("forces", 1, has_capacity: true)).contains("upload_has_its_rows")
    expect refusal(
      "insert into upload (bridge_id, kind, size, uploaded_by) values (1, 'capacities', 1, 2)"
    ).contains("upload_has_its_rows")
    expect refusal(
      "insert into upload (bridge_id, kind, size, uploaded_by) values (1, 'combinations', 1, 2)"
    ).contains("upload_has_its_combinations")
    run_sql(add_upload("forces", 1))
  })
}

test "the database refuses a revision whose counts aren't its members', or that names no real upload" {
  with_bridge((ann, _) => {
    _ = revise(ann, forces: [forces_where(line => not line.ends_with("800"))])
    _ = add_bridge(ann, "Quay Street")
    expect ann.call_with_bytes("POST", "/bridges/2/forces", force_file(example_forces)).int_at("id")
      == 4
    sources = Sources { combinations: 1, capacities: 2, forces: [3] }
    for counts in [[1, 1, 0, 0], [1, 0, 1, 1], [0, 1, 1, 1], [2, 0, 0, 1], [1, 1, 1, 1]] {
      expect refusal(copy_revision(counts, sources)).contains("revision_counts_its_members")
    }

    // Upload 5 doesn't exist yet, so it would join the revision later.
    for wrong in [
      Sources { ..sources, forces: [3, 5] },
      Sources { ..sources, forces: [4] },
      Sources { ..sources, forces: [2] },
      Sources { ..sources, forces: [] },
      Sources { ..sources, capacities: 3 },
      Sources { ..sources, combinations: 2 },
    ] {
      expect refusal(copy_revision([1, 1, 0, 1], wrong)).contains("revision_names_its_uploads")
    }

    run_sql(copy_revision([1, 1, 0, 1], sources))
  })
}

test "the database refuses a sign-off by the author, or of missing results" {
  with_bridge((ann, _) => {
    _ = revise(ann)
    _ = revise(ann, forces: [forces_where(line => not line.ends_with("800"))])
    expect refusal("insert into sign_off values (1, 1, 2, '')")
      .contains("sign_off_is_independent_and_complete")
    expect refusal("insert into sign_off values (1, 2, 3, '')")
      .contains("sign_off_is_independent_and_complete")
    run_sql("insert into sign_off values (1, 1, 3, '')")
  })
}

test "the database refuses a sign-off that doesn't accept just the unused loads" {
  with_bridge((ann, _) => {
    leave_out_crowd_and_traffic(ann)
    expect refusal("insert into sign_off values (1, 1, 3, '')")
      .contains("sign_off_accepts_the_unused_loads")
    wrong: List<List<Text>> = [[], ["crowd"], ["crowd", "traffic", "weight"]]
    for loads in wrong {
      expect refusal("insert into sign_off values (1, 1, 3, '', now(), {loads}::text[])")
        .contains("sign_off_accepts_the_unused_loads")
    }

    run_sql("insert into sign_off values (1, 1, 3, '', now(), array['crowd', 'traffic'])")
  })
}

test "the database refuses a sign-off by anyone but a checker, and a new name or role" {
  with_bridge((ann, _) => {
    _ = revise(ann)
    _ = hire("bo", :analyst)
    for account in [1, 4] {
      expect refusal("insert into sign_off values (1, 1, {account}, '')")
        .contains("sign_off_is_by_a_checker")
    }

    expect refusal("update account set role = 'checker' where id = 2")
      .contains("account_keeps_its_name_and_role")
    expect refusal("update account set name = 'di' where id = 3")
      .contains("account_keeps_its_name_and_role")
  })
}
