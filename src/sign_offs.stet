// A checker signs off a revision's summary, once and for good. The signature says that the summary
// is right, and not that the bridge passes.
import error
import json { Json }
import sql { Row }
import server/db { Tx }
import server/http { Created }
import server/verbs { Verbs }
import ./access { Checker }
import ./revisions { Note }

pub fn add_routes(edit router: http.Router<Text>) {
  router.change("POST /bridges/:bridge/revisions/:number/sign-off", sign_off)
}

data NewSignOff is Json { comment: Note = "" }
data Signed is Json, Row { signed_at: Moment }

fn sign_off(
  checker: Checker,
  edit tx: Tx,
  bridge: Int,
  number: Int,
  new: NewSignOff,
) -> Created<Signed> {
  gaps = revisions.find(edit tx, bridge, number).counts.incomplete_points
  if gaps > 0 {
    fail error.conflict("results are missing at {gaps} of its points", code: "incomplete")
  }

  signed = tx.execute_one<Signed>("""
    insert into {access.sign_offs_to_add(checker)} (bridge_id, revision, signed_by, comment)
    values ({bridge}, {number}, {checker.account}, {new.comment})
    on conflict (bridge_id, revision) do nothing returning signed_at
    """)
  Created(signed else fail error.conflict("it's signed off already", code: "already_signed"))
}

pub data SignOff is Row { signed_by: Int, checker: Text, comment: Text, signed_at: Moment }

pub fn find(edit tx: Tx, bridge: Int, number: Int) -> SignOff? {
  tx.one<SignOff>("""
    select signed_by, account.name as checker, comment, signed_at
    from {access.sign_offs()} join {access.people()} on account.id = signed_by
    where bridge_id = {bridge} and revision = {number}
    """)
}
