# Governing bridge load cases

An HTTP service on Postgres that combines imported load results into the worst high and low for
every bridge member, and names the combination responsible for each. Analysts upload forces,
capacities and factored combinations, and make a *revision* of them. Checkers read its ranked
summary, drill into any figure, compare it with another revision, and sign it off.

## Running it
`stet release` builds out/main. It needs Postgres 14 or later, named by `DATABASE_URL`, and creates
its own tables. `HOST` and `PORT` say where it listens, and `HOSTS` lists its public names.

    export ADMIN_TOKEN=$(openssl rand -hex 16)
    kit/bin/with-database out/main &    # on a development database, if DATABASE_URL isn't set

Once it's ready, this takes the files in example/ from upload to sign-off:

    as() { curl -s -w '\n' -H "Authorization: Bearer $1" "127.0.0.1:8080$2" "${@:3}"; }
    as $ADMIN_TOKEN /accounts --json '{"name": "Ann", "role": "analyst"}'
    as $ADMIN_TOKEN /accounts --json '{"name": "Cy", "role": "checker"}'
    ANN=$(as $ADMIN_TOKEN /accounts/2/token -X POST | cut -d'"' -f4)
    CY=$(as $ADMIN_TOKEN /accounts/3/token -X POST | cut -d'"' -f4)

    as $ANN /bridges --json '{"name": "Mill Road", "units": "kN, m"}'
    as $ANN /bridges/1/combinations --json @example/combinations.json
    as $ANN /bridges/1/capacities --data-binary @example/capacities.csv
    as $ANN /bridges/1/forces --data-binary @example/forces.csv
    as $ANN /bridges/1/revisions --json '{"uploads": {"combinations": 1, "capacities": 2, "forces": [3]}}'

    as $CY /bridges/1/revisions/1                               # the pier fails, at 1.320
    as $CY '/bridges/1/revisions/1?effect=shear'                # just G1, at 0.575
    as $CY /bridges/1/revisions/1/members/Pier%201%2FA/axial/0  # in "Storm", -270 + 336 = 66
    as $CY /bridges/1/revisions/1/sign-off --json '{"comment": "The pier needs tying down."}'

## Writing a combination once
A load can have choices, so that one combination stands for all that a design code asks of it:

    {"combinations": [{"name": "ULS", "loads": [
      {"load": "weight", "factor": 1.35, "min_factor": 1},
      {"load": "tandem", "factor": 1.0125, "optional": true, "leading_factor": 1.35, "action": "traffic"},
      {"load": "lane", "factor": 0.54, "optional": true, "leading_factor": 1.35, "action": "traffic"},
      {"load": "wind", "factor": 0.9, "optional": true, "leading_factor": 1.5, "reversible": true}]}]}

| Field | For | What |
|-|-|-|
| `min_factor` | a load that isn't optional | It takes either this or `factor`. 0 ≤ `min_factor` ≤ `factor` |
| `reversible` | any load | If true, it may also act the opposite way |
| `leading_factor` | an optional load | Replaces `factor` while its action leads. 0 ≤ `factor` ≤ `leading_factor` |
| `action` | a load with a `leading_factor` | Loads with the same action lead together, and one action leads at a time. It's the load's own name if left out |

Each point's high and low are the worst of all those choices. With forces of 100, 80, 50 and -100,
the high is 135 + 108 + 67.5 + 90 = 400.5, with traffic leading and wind reversed, and the low is
100 - 150 = -50, with wind leading. In a drill-down, a breakdown's `leading` names the action, or is
null if there are none. A contribution has its `force` as uploaded and the `factor` that was applied,
which is negated if `reversed` is true.

**An `action` needs a second load.** A mistyped one would lead on its own, and understate the
extremes. So unless it's its load's own name, it has to be the action of a differently named load
too, in any combination of that upload. A load with a `leading_factor` and no `action` counts under
its own name. Otherwise the upload gets 400, with `field` at the first such `action`, and you correct
it or leave it out. All other refusals come first. The rule can't catch these slips, so check for them:
- The same mistake on two differently named loads.
- A wrong action that's the load's own name, or that another load has.
- A forgotten `action`, unless that leaves just one load naming it in the whole upload. So it can be
  forgotten on all of its loads, on one of three, or in one combination if another has it right.

**A build from before these fields ignores them,** and so would understate the extremes. Stop every
older copy before anyone uploads them, and don't go back to one afterward.

## The API
Anyone with an account may read. Below, B stands for `/bridges/:bridge`, and R for
`B/revisions/:number`.

| Route | Who | What |
|-|-|-|
| `POST /accounts`, `POST /accounts/:id/token` | admin | Adds an analyst, checker or admin. A new token ends their last. Account 1's is `ADMIN_TOKEN`, and it can't have another |
| `POST /bridges` | analyst | Adds a bridge |
| `POST B/combinations`, `B/capacities`, `B/forces` | analyst | Saves an upload, in the form of its file in example/ |
| `POST B/revisions` | analyst | Works out a revision from `uploads`, with an optional `note`. Earlier uploads can be used again |
| `GET /accounts`, `/bridges`, `B/uploads`, `B/revisions` | | Lists them. Pass a page's `next` as `?after=` |
| `GET B/combinations/:id` | | Those combinations, as uploaded |
| `GET R` | | The summary: members in rank order, each with its status, governing point, and high and low for each effect |
| `GET R?effect=shear` | | The same for just the members that have that effect, ranked by the share that it uses. The name is matched exactly, and gets 404 if no point has it. Escape it, as in `N%2Fz` or `M%2B` |
| `GET R/members/:member` | | The high, low and share at each of its points |
| `GET R/members/:member/:effect/:position` | | The contributions, the loads left out, every combination's totals, and the line that each input came from. `?combination=` breaks down one that doesn't govern |
| `GET B/comparison?before=1&after=2` | | The members that changed, came or went, and a count of the rest |
| `GET B/comparison/:member?before=1&after=2` | | The same for one member's points |
| `POST R/sign-off` | checker | Signs the summary, with an optional `comment`. `accept_unused_loads` has to name just its `unused_loads`, in any order, or the answer is 409 `unused_loads`. The summary's `sign_off` then has them as `accepted_unused_loads` |

A write that's repeated with the same `Idempotency-Key` header is done once, apart from a new token.
A refusal is JSON with an `error`, which names the field or line at fault.

- **A point** is a position along a member and an effect there, such as moment or shear. It needs a
  `positive` and a `negative` capacity, both given as sizes, and a force for every load that any
  combination uses.
- **A member** is `failing` if a complete point is over capacity, `incomplete` if not but a point
  lacks something, and otherwise `passing`. They're ranked in that order, and then by `share`.
- **A summary for one effect** names it in `effect`, which is otherwise null. Each member's counts,
  figures and rank come from its points with that effect. So does its status, except that **it's
  never `passing` unless the whole member is.** One that's fine in shear, and overloaded or
  incomplete in moment, is `failing` or `incomplete`, with its shear's share and rank. The rest of
  the reply is the whole revision's, including its `counts`.
- **A comparison** gives each entry a list, `changed`, which is null if it came or went. That has
  `capacities` if a capacity changed, came or went, and `forces` if any load's force did, used or
  not. It has `figures` if a point's high, low or usage differs, or a member gained or lost a point.
- **Numbers** are fixed-point: 3 places, or 4 for a factor. Read them as decimals and not floats.
  Each contribution is rounded to 0.001 toward the extreme that's sought, and a share is rounded up.
- **Files** have one row on each line. A cell with a line break is refused, even in a column that's
  ignored, and so is a ditto mark (`"`) on its own. As a CSV cell, that's written `""""`.
- **A file that was cut short before upload can be taken for a whole one.** A last force of 1200
  may be read as 12, and a member may be lost. Check a file's end, and its upload's `size` in rows.
- **Members and points** are only those in a revision's files. One that's left out of both isn't
  missing, so the rest can pass and be signed.
- **Names** that only look alike are different, and two accounts may share one, so go by their ids.
  A new name of a member, effect, load, action, combination or bridge can't begin or end with a
  space, a control character or any other invisible one. It may end with one variation selector,
  straight after a visible character that isn't ASCII.
- **Admins** are trusted to give each person one account. Someone who has two, or an admin, can sign
  their own work.
- **Limits:** forces and capacities up to 100,000,000, factors from -100 to 100, and 16 MiB for an
  upload or a sign-off. A revision has up to 200,000 forces, 50,000 points, 200 loads and 500 combinations, and
  the largest takes about 5 seconds. A combination with actions counts once for each.
  A comparison works out both revisions again, and a summary for one effect works out its own, so
  each can take as long as making them. A request that makes, reads, compares or signs one may use
  up to 1 GiB.

## What's proved
The proofs start at a revision's rows and the combinations as the analyst wrote them, and end at the
records that are saved or sent. They say that an answer is right, and not that you'll get one, so
they don't rule out a 500, or a 404 for a figure that exists. Below, a point is *complete* if it has
its capacities and a force for every load that the combinations use. Other loads are in no figure.

**The inputs**
- The calculation uses the loads, factors, directions, actions, optional flags and exclusive groups
  that the analyst wrote. If their names and numbers are well formed, combinations are refused just
  if they break a limit or a rule in NOTES.md.
- No new upload is accepted with an `action` that needs a second load and lacks one, and that check
  refuses no other upload.
- Every row reaches its own member and point, and a point has nothing else. No member or point is
  lost or listed twice. Grouping the rows fails only if a force is given twice, or there are too many
  points.

**A point**
- No choice of leader, loads, factors and directions that a combination allows is worse than the
  reported high or low, whether it's rounded or worked out exactly. The combination that's named
  gives that figure, and is the first that does.
- Its `usage` shows its high or its low, whichever takes more of the capacity in that direction. The
  share is that force over that capacity, rounded up.

**The summary**
- A member passes only if all of its points are complete, and no allowed set of loads goes past the
  capacity at any of them. If they're complete, and their highs and lows are within capacity, it does
  pass.
- Its governing figure is one of its points' own, and no complete point uses more of its capacity.
  An incomplete point may be far worse.
- Its high and low for each effect are the worst of that effect's points, and are missing just if
  one of those lacks a force.
- Members are in order of status, then share, then name.
- The counts are those of the listed members. `incomplete_points`, which has to be 0 for a sign-off,
  is 0 just if every point is complete.
- `unused_loads` has just the loads that have a force and are in no combination.

**A summary for one effect**
- Every member that a row names with that effect is listed once, and no other is.
- A member's counts, high, low and governing figure follow the summary's rules, for just its points
  with that effect. `governing` is null just if one of those is incomplete and none is over capacity.
- It's failing if one of those points is over capacity, or else incomplete if one of them is, and
  otherwise has the whole member's status. So it passes only if it's complete and within capacity in
  every effect.
- Members are in order of their status in that effect alone, then share, then name. Where a member
  goes if it's fine in this effect, and failing or incomplete in another, is only tested.

**The drill-down**
- It breaks down the point's own high and low, unless `?combination=` picks another combination.
  That they match the saved summary is checked on every call, as below.
- `leading` is one of the combination's actions, and is null just if it has none.
- Each listed load is there once, with its uploaded force, and a factor and a direction that the
  analyst allowed. It has its leading factor just if its action is the one named. The product is
  rounded as above, and the contributions add up exactly to the force.
- No other choice of that combination is worse, so the force is exactly the worst of its choices.
- An optional load is listed only if it worsens the extreme, and no two listed loads are in one of
  the analyst's exclusive groups.
- Each of the combination's other loads is optional, and is in `left_out` once, with a true reason.
  Either it can't worsen the extreme while that action leads, or it can, but a listed load excludes
  it and is at least as bad once rounded.

**A comparison**
- A comparison of two revisions lists just the members that came or went, or whose capacities, forces
  or figures differ at any point, and counts the rest as unchanged. Each is beside its old self, with
  the change in share, and `changed` names just what differs.
- A member's own comparison is empty just if that member counts as unchanged. It lists each point
  that came or went. Which other points it lists, and their `changed`, are only tested.
- Both assume that they're given the right members and points, each once. Fetching those is only
  tested.

**A sign-off's loads** match just if they're the unused loads, in any order and with any repeats.
Otherwise the refusal is for the first that's lacking, or else the first that doesn't belong. That
nothing is signed without a match is checked by the database, below.

## What's checked at run time
The database refuses these, whichever route or program asks, unless that drops its triggers:
- Changing or removing a bridge, an upload, a revision or a sign-off.
- Changing an account's name or role, or storing a token for account 1.
- Adding a row to an earlier upload, or a member to an earlier revision.
- An upload of forces or capacities that lacks some of its rows, and a revision whose counts aren't
  those of its members, or that names anything but its own bridge's uploads of the right kinds.
- A sign-off by anyone but a checker, by the revision's author, or of missing results.
- A new sign-off whose accepted loads aren't the revision's unused loads.

Each drill-down works its member out again, and fails with 500 if that differs from the saved
summary. So does a summary for one effect, for each member that it lists. The bridge's comparison
fails in the same way if a member's saved lines differ and its points don't.

## What's only tested
- Reading files, saving rows and results and reading them back, which revisions a route compares,
  and JSON. A test sends generated rows through all of that, and compares the replies with the
  proved calculation. Another checks that each line of a file is one row.
- Which names and numbers are well formed, and that each member and point can be drilled into.
- In a summary for one effect, the 404s, the rest of the reply, and which of two equal points governs.
- A drill-down's `forces` and `capacity` with their source lines, its `missing_loads`, and every
  combination's totals.
- Which of two equally bad loads is listed, and which of two equal points has an effect's high or
  low.
- Which action, factor and direction win a tie.
- The order of refusals, their words, and which field or line they name.
- Roles, races, and retries after crashes.

The calculation is also compared with models that try every subset of loads, and with writing out
each choice as its own combination. Both comparisons are set against a model that goes by the rows
and the served lists of points, and so is a summary for one effect.

The scripts in test/ run the largest revision and the longest files through the built program. Those
in slow/ do that for the largest member, the most choices, the slowest comparison, the largest
sign-off, the longest names and many large writes at once, and have to be run by hand.
