// Shows a revision's summary, whole or for one effect, with its sign-off.
import error
import json { Json }
import server/db
import server/http { SignedIn }
import server/verbs { Verbs }
import ./api
import ./bridges { Bridge }
import ./members { Member }
import ./revisions { Revision }
import ./sign_offs { SignOff }
import ./summary
import ./uploads

pub fn add_routes(edit router: http.Router<Text>) {
  router.with(api.large_options, large => {
    large.read("GET /bridges/:bridge/revisions/:number", show_summary)
  })
}

data SummaryView {
  bridge: Bridge,
  revision: Revision,
  sign_off: SignOff?,
  unused_loads: List<Text>,
  effect: Text?,
  members: List<Member>,
}

SummaryView is Json { writes_null = true }

// An empty `?effect=` is kept as it is, so that it can't be taken for the whole summary.
data Scope { effect: Text? = none }
Scope is http.Query { null_is_none = false }

fn show_summary(
  _: SignedIn<Text>,
  request: http.Request,
  bridge: Int,
  number: Int,
  scope: Scope,
) -> SummaryView {
  var view = db.snapshot(tx => SummaryView {
    bridge: bridges.find(edit tx, bridge),
    revision: revisions.find(edit tx, bridge, number),
    sign_off: sign_offs.find(edit tx, bridge, number),
    unused_loads: revisions.unused_loads(edit tx, bridge, number),
    effect: scope.effect,
    members: revisions.ranked_members(edit tx, bridge, number),
  })

  effect = scope.effect else return view
  inputs = db.snapshot(tx => uploads.load(edit tx, bridge, view.revision.uploads))
  view.members = request.compute(() => summary.of_effect(inputs, effect, view.members))
  if view.members.is_empty() { fail error.not_found() }
  view
}
