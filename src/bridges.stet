// The bridges that the office works on.
import error
import json { Json }
import sql { Row }
import server/db { Page, Tx }
import server/http { Created, SignedIn }
import server/verbs { Verbs }
import ./access { Analyst }
import ./api { Added, Paging }
import ./names

pub fn add_routes(edit router: http.Router<Text>) {
  router.read("GET /bridges", list_bridges)
  router.change("POST /bridges", add_bridge)
}

// `units` is a label for readers, such as "kN, m". Nothing is converted.
pub data Bridge is Json, Row { id: Int, name: Text, units: Text }

fn list_bridges(_: SignedIn<Text>, paging: Paging) -> Page<Bridge> {
  db.page<Bridge>(access.bridges(), "id", paging.page())
}

// Fails with 404 if there's no such bridge.
pub fn find(edit tx: Tx, id: Int) -> Bridge { error.found(tx.find<Bridge>(access.bridges(), id)) }

type Label = Text where 1 <= it.char_count() <= 200

// Otherwise a second bridge could have what looks like the first one's name.
type BridgeName = Label
  where names.ends_suit_new_name(it), "can't begin or end with a space or an invisible character"

data NewBridge is Json { name: BridgeName, units: Label }

fn add_bridge(analyst: Analyst, edit tx: Tx, new: NewBridge) -> Created<Added> {
  added = tx.execute_one<Added>("""
    insert into {access.bridges_to_add(analyst)} (name, units) values ({new.name}, {new.units})
    on conflict (name) do nothing returning id
    """)
  Created(added else fail error.conflict("a bridge has that name already", code: "name_taken"))
}
