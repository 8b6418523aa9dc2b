// What analysts upload. An upload never changes, so a correction is a new upload.
import error
import json { Json }
import sql { Row }
import server/db { Page, Tx }
import server/http { Created, SignedIn }
import server/row
import server/verbs { Verbs }
import ./access { Analyst }
import ./bridges { Added, Paging }
import ./plan { Plan, Written }

pub fn add_routes(edit router: http.Router<Text>) {
  router.query("GET /bridges/:bridge/uploads", list_uploads)
  router.query("GET /bridges/:bridge/combinations/:id", show_combinations)
  router.with(http.Options { max_body: 16 << 20, time_limit: 2m, cpu: 2s }, large => {
    large.change("POST /bridges/:bridge/combinations", add_combinations)
  })
}

type Kind = combinations | capacities | forces
Kind is Json
Kind is Row

// `size` is how many combinations or rows it has.
data Upload is Json, Row { id: Int, kind: Kind, size: Int, uploaded_by: Int, uploaded_at: Moment }

fn list_uploads(_: SignedIn<Text>, edit tx: Tx, bridge: Int, paging: Paging) -> Page<Upload> {
  _ = bridges.find(edit tx, bridge)
  tx.page<Upload>(access.uploads().where("bridge_id = {bridge}"), "id", paging.page())
}

fn add_upload(analyst: Analyst, edit tx: Tx, bridge: Int, kind: Kind, size: Int) -> Added {
  _ = bridges.find(edit tx, bridge)
  row.required(tx.execute_one<Added>("""
    insert into {access.uploads_to_add(analyst)} (bridge_id, kind, size, uploaded_by)
    values ({bridge}, {kind}, {size}, {analyst.account}) returning id
    """))
}

// ## Combinations

fn add_combinations(
  analyst: Analyst,
  edit tx: Tx,
  bridge: Int,
  written: Written,
) -> Created<Added> {
  size = Plan.new(written).combinations.size
  upload = add_upload(analyst, edit tx, bridge, :combinations, size)
  tx.execute("""
    insert into {access.combination_sets_to_add(analyst)} (upload_id, written)
    values ({upload.id}, {json.AsText(written)})
    """)
  Created(upload)
}

fn show_combinations(_: SignedIn<Text>, edit tx: Tx, bridge: Int, id: Int) -> Written {
  error.found(find_combinations(edit tx, bridge, id))
}

pub fn find_combinations(edit tx: Tx, bridge: Int, id: Int) -> Written? {
  found = try tx.one<json.AsText<Written>>("""
    select written from {access.combination_sets()}
    where upload_id = (select id from {access.uploads()} where id = {id} and bridge_id = {bridge})
    """)
  found.value
}
