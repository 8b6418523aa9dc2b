// A revision names the uploads that belong together, and keeps the ranked members that they give.
// It's worked out once, as it's created, and never changes.
import error
import json { Json }
import sql { Row }
import server/db { Page, Tx }
import server/http { Created, SignedIn }
import server/row
import server/verbs { Verbs }
import ./access { Analyst }
import ./api { Note, Paging }
import ./bridges { Bridge }
import ./members { Member }
import ./names { Name }
import ./summary { Counts, Summary }
import ./uploads { Sources }

pub fn add_routes(edit router: http.Router<Text>) {
  router.query("GET /bridges/:bridge/revisions", list_revisions)
  router.with(api.large_options, large => {
    large.change_after("POST /bridges/:bridge/revisions", work_out, add_revision)
  })
}

pub data Revision is Json, Row {
  number: Int,
  note: Text,
  uploads: Sources,
  counts: Counts,
  created_by: Int,
  created_at: Moment,
}

// Fails with 404 if there's no such revision.
pub fn find(edit tx: Tx, bridge: Int, number: Int) -> Revision {
  error.found(
    tx.one<Revision>(
      "select * from {access.revisions()} where bridge_id = {bridge} and number = {number}"
    )
  )
}

fn list_revisions(_: SignedIn<Text>, edit tx: Tx, bridge: Int, paging: Paging) -> Page<Revision> {
  _ = bridges.find(edit tx, bridge)
  tx.page<Revision>(access.revisions().where("bridge_id = {bridge}"), "number", paging.page())
}

// ## Creating one

data NewRevision is Json { uploads: Sources, note: Note = "" }

data WorkedOut { bridge: Int, new: NewRevision, summary: Summary }

// Uploads never change, so this can run before the transaction, and what it read is still true.
fn work_out(
  _: Analyst,
  take _key: http.CallKey,
  request: http.Request,
  bridge: Int,
  new: NewRevision,
) -> WorkedOut {
  inputs = db.snapshot(tx => uploads.load(edit tx, bridge, new.uploads))
  WorkedOut { bridge, new, summary: request.compute(() => summary.of(inputs)) }
}

data SavedMember is Row {
  bridge_id: Int,
  revision: Int,
  rank: Int,
  name: Name,
  result: json.AsText<Member>,
}

data Numbered is Json { number: Int }

fn add_revision(analyst: Analyst, edit tx: Tx, made: WorkedOut) -> Created<Numbered> {
  (bridge, sources) = (made.bridge, made.new.uploads)

  // A bridge's revisions take turns from here, so that each gets the next number.
  _ = row.required(tx.find_for_update<Bridge>(access.bridges_to_add(analyst), bridge))
  number = row.required(
    tx.one<Int>(
      "select coalesce(max(number), 0) + 1 from {access.revisions()} where bridge_id = {bridge}"
    )
  )

  counts = made.summary.counts
  tx.execute("""
    insert into {access.revisions_to_add(analyst)} (
      bridge_id, number, note, combinations, capacities, forces, unused_loads,
      failing, incomplete, passing, incomplete_points, created_by)
    values (
      {bridge}, {number}, {made.new.note}, {sources.combinations}, {sources.capacities},
      {sources.forces}::bigint[], {made.summary.unused_loads}::text[], {counts.failing},
      {counts.incomplete}, {counts.passing}, {counts.incomplete_points}, {analyst.account})
    """)

  var rows = List<SavedMember>()
  for at, member in made.summary.ranked {
    rows.push(SavedMember {
      bridge_id: bridge,
      revision: number,
      rank: at + 1,
      name: member.name,
      result: json.AsText(member),
    })
  }

  _ = tx.insert_all(access.member_results_to_add(analyst), rows)
  Created(Numbered { number })
}

// ## Reading what it saved

pub fn unused_loads(edit tx: Tx, bridge: Int, number: Int) -> List<Text> {
  row.required(
    tx.one<List<Text>>(
      "select unused_loads from {access.revisions()} where bridge_id = {bridge} and number = {number}"
    )
  )
}

pub fn ranked_members(edit tx: Tx, bridge: Int, number: Int) -> List<Member> {
  tx.all<json.AsText<Member>>("""
    select result from {access.member_results()}
    where bridge_id = {bridge} and revision = {number} order by rank
    """)
    .map(saved => saved.value)
}

pub fn find_saved_line(edit tx: Tx, bridge: Int, number: Int, name: Str) -> Member? {
  saved = try tx.one<json.AsText<Member>>("""
    select result from {access.member_results()}
    where bridge_id = {bridge} and revision = {number} and name = {name}
    """)
  saved.value
}
