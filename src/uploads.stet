// What analysts upload. An upload never changes, so a correction is a new upload.
import error
import json { Json }
import sql { Row }
import server/db { Page, Tx }
import server/http { Created, SignedIn }
import server/row
import server/verbs { Verbs }
import ./access { Analyst }
import ./api { Added, Paging }
import ./bridges { Bridge }
import ./new_combinations
import ./sheets { CapacityRow, ForceRow, Line, SavedCapacity, SavedForce, max_rows }
import ./summary { Inputs }
import ./written { Written }

pub fn add_routes(edit router: http.Router<Text>) {
  router.query("GET /bridges/:bridge/uploads", list_uploads)

  // Reading the largest upload takes nearly all of the usual 250 ms.
  router.with(http.Options { cpu: 2s }, slow => {
    slow.query("GET /bridges/:bridge/combinations/:id", show_combinations)
  })

  router.with(http.Options { max_body: api.max_upload_bytes, time_limit: 2m, cpu: 2s }, large => {
    large.change("POST /bridges/:bridge/combinations", add_combinations)
    large.change_after("POST /bridges/:bridge/capacities", read_capacities, add_capacities)
    large.change_after("POST /bridges/:bridge/forces", read_forces, add_forces)
  })
}

type Kind = combinations | capacities | forces
Kind is Json
Kind is Row

// `size` is how many combinations or rows it has.
data Upload is Json, Row { id: Int, kind: Kind, size: Int, uploaded_by: Int, uploaded_at: Moment }

fn list_uploads(_: SignedIn<Text>, edit tx: Tx, bridge: Int, paging: Paging) -> Page<Upload> {
  _ = bridges.find(edit tx, bridge)
  tx.page<Upload>(access.uploads().where("bridge_id = {bridge}"), "id", paging.page())
}

fn add_upload(analyst: Analyst, edit tx: Tx, bridge: Bridge, kind: Kind, size: Int) -> Added {
  row.required(tx.execute_one<Added>("""
    insert into {access.uploads_to_add(analyst)} (bridge_id, kind, size, uploaded_by)
    values ({bridge.id}, {kind}, {size}, {analyst.account}) returning id
    """))
}

// ## Combinations

fn add_combinations(
  analyst: Analyst,
  edit tx: Tx,
  bridge: Int,
  written: Written,
) -> Created<Added> {
  claim if succeeds { not new_combinations.has_any_lone_action(written) }

  found = new_combinations.check(written, () => bridges.find(edit tx, bridge))
  upload = add_upload(analyst, edit tx, found, :combinations, written.combinations.size)
  tx.execute("""
    insert into {access.combination_sets_to_add(analyst)} (upload_id, written)
    values ({upload.id}, {json.AsText(written)})
    """)
  Created(upload)
}

fn show_combinations(_: SignedIn<Text>, edit tx: Tx, bridge: Int, id: Int) -> Written {
  error.found(find_combinations(edit tx, bridge, id))
}

fn find_combinations(edit tx: Tx, bridge: Int, id: Int) -> Written? {
  found = try tx.one<json.AsText<Written>>("""
    select written from {access.combination_sets()}
    where upload_id = (select id from {access.uploads()} where id = {id} and bridge_id = {bridge})
    """)
  found.value
}

// ## Capacities and forces
// A file is read before the transaction starts, so that it doesn't hold a connection meanwhile.

data Sheet<T> { bridge: Int, lines: List<Line<T>> }

fn read_capacities(
  _: Analyst,
  take _key: http.CallKey,
  request: http.Request,
  bridge: Int,
  file: http.Body,
) -> Sheet<CapacityRow> {
  Sheet { bridge, lines: request.compute(() => sheets.read_capacities(file.bytes)) }
}

fn add_capacities(analyst: Analyst, edit tx: Tx, sheet: Sheet<CapacityRow>) -> Created<Added> {
  bridge = bridges.find(edit tx, sheet.bridge)
  upload = add_upload(analyst, edit tx, bridge, :capacities, sheet.lines.size)
  rows = sheet.lines.map(line => SavedCapacity {
    upload_id: upload.id,
    line: line.number,
    row: line.row,
  })

  _ = tx.insert_all(access.capacities_to_add(analyst), rows)
  Created(upload)
}

fn read_forces(
  _: Analyst,
  take _key: http.CallKey,
  request: http.Request,
  bridge: Int,
  file: http.Body,
) -> Sheet<ForceRow> {
  Sheet { bridge, lines: request.compute(() => sheets.read_forces(file.bytes)) }
}

fn add_forces(analyst: Analyst, edit tx: Tx, sheet: Sheet<ForceRow>) -> Created<Added> {
  bridge = bridges.find(edit tx, sheet.bridge)
  upload = add_upload(analyst, edit tx, bridge, :forces, sheet.lines.size)
  rows =
    sheet.lines.map(line => SavedForce { upload_id: upload.id, line: line.number, row: line.row })
  _ = tx.insert_all(access.forces_to_add(analyst), rows)
  Created(upload)
}

// ## Reading them back

// The uploads that a revision is made from. Its forces may come from several files, such as one for
// each model that was run.
pub data Sources is Json, Row { combinations: Int, capacities: Int, forces: List<Int> }

// Fails with 400 unless each upload is this bridge's, and of the right kind. With `only`, it reads
// the rows of just that member.
pub fn load(edit tx: Tx, bridge: Int, sources: Sources, only: Str? = none) -> Inputs {
  _ = bridges.find(edit tx, bridge)
  _ = size_of(edit tx, bridge, :capacities, [sources.capacities])
  if size_of(edit tx, bridge, :forces, sources.forces) > max_rows {
    fail error.new(413, "a revision may have at most {max_rows} forces")
  }

  var capacities = access.capacities(), forces = access.forces()
  if only is some(member) {
    capacities = capacities.where("member = {member}")
    forces = forces.where("member = {member}")
  }

  Inputs {
    written: find_combinations(edit tx, bridge, sources.combinations)
      else fail wrong_uploads(:combinations),
    capacities: tx.all<SavedCapacity>(
      "select * from {capacities} where upload_id = {sources.capacities}"
    ),
    forces: tx.all<SavedForce>(
      "select * from {forces} where upload_id = any({sources.forces}) order by upload_id, line"
    ),
  }
}

fn size_of(edit tx: Tx, bridge: Int, kind: Kind, ids: [Int]) -> Int {
  sizes = tx.all<Int>("""
    select size from {access.uploads()} where bridge_id = {bridge} and kind = {kind} and id = any({ids})
    """)
  if ids.is_empty() or sizes.size != ids.size { fail wrong_uploads(kind) }
  sizes.sum()
}

fn wrong_uploads(kind: Kind) -> error.Error {
  error.with_field(
    error.bad_request("must name {kind} that were uploaded for this bridge, each once"),
    "uploads.{kind}",
  )
}
