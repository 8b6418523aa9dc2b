// A checker signs off a revision's summary, once and for good. The signature says that the summary
// is right, and not that the bridge passes. They have to name each load that the summary ignores.
import error
import json { Json }
import sql { Row }
import server/db { Tx }
import server/http { Created }
import server/verbs { Verbs }
import ./access { Checker }
import ./api { Note }
import ./revisions

// A revision can have as many unused loads as forces, so the request may be as large as an upload.
pub fn add_routes(edit router: http.Router<Text>) {
  router.with(http.Options { ..api.large_options, max_body: api.max_upload_bytes }, large => {
    large.with_errors(name_the_load, group => {
      group.change("POST /bridges/:bridge/revisions/:number/sign-off", sign_off)
    })
  })
}

// The loads are any text, since one that isn't even a name gets the same refusals as the rest.
data NewSignOff is Json { comment: Note = "", accept_unused_loads: List<Text> = [] }
data Signed is Json, Row { signed_at: Moment }

fn sign_off(
  checker: Checker,
  edit tx: Tx,
  bridge: Int,
  number: Int,
  new: NewSignOff,
) -> Created<Signed> {
  gaps = revisions.find(edit tx, bridge, number).counts.incomplete_points
  if gaps > 0 {
    fail error.conflict("results are missing at {gaps} of its points", code: "incomplete")
  }

  if find(edit tx, bridge, number) is not none { fail already_signed() }
  unused = revisions.unused_loads(edit tx, bridge, number)
  if first_mismatch(unused, new.accept_unused_loads) is some(mismatch) { fail mismatch.error() }

  // Another checker may have signed since that was looked up.
  signed = tx.execute_one<Signed>("""
    insert into {access.sign_offs_to_add(checker)} (
      bridge_id, revision, signed_by, comment, accepted_unused_loads)
    values ({bridge}, {number}, {checker.account}, {new.comment}, {unused}::text[])
    on conflict (bridge_id, revision) do nothing returning signed_at
    """)
  Created(signed else fail already_signed())
}

fn already_signed() -> error.Error {
  error.conflict("it's signed off already", code: "already_signed")
}

// `accepted_unused_loads` is none in a signature from before checkers had to name them.
pub data SignOff is Row {
  signed_by: Int,
  checker: Text,
  comment: Text,
  accepted_unused_loads: List<Text>?,
  signed_at: Moment,
}

pub SignOff is Json { writes_null = true }

pub fn find(edit tx: Tx, bridge: Int, number: Int) -> SignOff? {
  tx.one<SignOff>("""
    select signed_by, account.name as checker, comment, accepted_unused_loads, signed_at
    from {access.sign_offs()} join {access.people()} on account.id = signed_by
    where bridge_id = {bridge} and revision = {number}
    """)
}

// ## Unused loads

type Mismatch = lacking(Text) | extra(Text)

fn first_mismatch(unused: [Text], accepted: [Text]) -> Mismatch? {
  claim (result is none) == every load: Text { accepted.has(load) == unused.has(load) }
  claim if result is some(:lacking(load)) { is_first_outside(load, unused, accepted) }
  claim if result is some(:extra(name)) {
    is_first_outside(name, accepted, unused) and every load in unused { accepted.has(load) }
  }

  if first_outside(unused, accepted) is some(load) { return :lacking(load) }
  :extra(try first_outside(accepted, unused))
}

spec fn is_first_outside(name: Text, names: [Text], others: [Text]) -> Bool {
  not others.has(name) and any at, each in names {
    each == name and every earlier in names[..at] { others.has(earlier) }
  }
}

fn first_outside(names: [Text], others: [Text]) -> Text? {
  known = Set.of(others)
  names[try names.find_where(name => not known.has(name))]
}

// An error's own message is logged, so it can't hold a load's name. `name_the_load` puts that in.
fn Mismatch.error(self) -> error.Error {
  refusal = error.conflict("the accepted loads aren't the unused ones", code: "unused_loads")
  match self {
    :lacking(load) => error.with_sentence(
      refusal,
      `"{load}" is in no combination, and has to be accepted`,
      [("load", load)],
    )
    :extra(name) => error.with_sentence(
      refusal,
      `"{load}" can't be accepted, since the summary doesn't list it as unused`,
      [("load", name)],
    )
  }
}

fn name_the_load(_: http.Request, e: error.Error) -> http.Response {
  (sentence, values) = e.sentence() else fail e
  [("load", name)] = values else fail e
  message = sentence.replace(`{load}`, name)
  http.json(e.status, json.object().text("error", message).text("code", e.client_code()).finish())
}
