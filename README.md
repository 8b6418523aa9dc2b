# Governing bridge load cases

A bridge engineer has thousands of calculated forces, and needs to know which ones matter. This HTTP
service combines them into the worst high and low for every member of a bridge, names the combination
of loads that's responsible for each, and ranks the members by how much of their capacity they use.
It keeps its data in Postgres.

## How it's used
A *member* is a part of a bridge, such as a girder or a pier. A *point* is a position along a member
together with an *effect* there, such as moment or shear. Each *load*, such as weight, traffic or
wind, causes a force at each point. A *combination* says which loads may act together, and by what
factor each is multiplied.

1. An *analyst* uploads the forces, the capacities and the combinations, and makes a *revision* of
   them. Nothing is ever edited or deleted, so a correction is a new upload and a new revision.
2. The service finds each point's *high* and *low*, which are the greatest and least forces that any
   combination allows. The point's *share* is the part of its capacity that the worse of them uses,
   so a share of over 1 is an overload.
3. A *checker* reads the revision's *summary*, which ranks the members. They can drill down into any
   figure, compare the revision with another, and sign it off.

An *admin* adds the accounts and issues their tokens. Each account has one name and one role for
good, and can read every bridge.

## The three files
The folder example/ has one of each. The **capacities** are a CSV file with a row for each point:

    member,position,effect,positive,negative
    G1,0,shear,400,400
    G1,10,moment,2000,500
    Pier 1/A,0,axial,50,1000

`positive` and `negative` say how much the point can bear in each direction. Both are sizes, so both
are above zero, and a point that can bear nothing in one direction is given 0.001.

The **forces** are a CSV file with a row for each load at each point, before any factor is applied.
These are the pier's:

    member,position,effect,load,force
    Pier 1/A,0,axial,weight,-300
    Pier 1/A,0,axial,traffic,-100
    Pier 1/A,0,axial,wind left,200
    Pier 1/A,0,axial,wind right,240

A point needs a force for every load that any combination uses, even an optional one. A missing force
is never taken for zero. A revision may take its forces from several files, so long as no two give
the same one.

Both kinds of file are UTF-8, and begin with a header. The columns may be in any order, and any
others are ignored. Each line is one row, and a file with any bad line is refused whole. So a cell
can't have a line break, even in a column that's ignored, and it can't be a ditto mark (`"`) on its
own. As a CSV cell, that mark is written `""""`.

The **combinations** are JSON:

    {"exclusive": [["wind left", "wind right"]],
     "combinations": [
      {"name": "Strength", "loads": [
        {"load": "weight", "factor": 1.25},
        {"load": "traffic", "factor": 1.75, "optional": true}]},
      {"name": "Storm", "loads": [
        {"load": "weight", "factor": 0.9},
        {"load": "wind left", "factor": 1.4, "optional": true},
        {"load": "wind right", "factor": 1.4, "optional": true}]}]}

An `optional` load is included only where it makes the high or the low worse. Each list in `exclusive`
is a group of loads that never act together.

## Running it
The program needs Postgres 14 or later, which `DATABASE_URL` names, and it creates its own tables.
`HOST` and `PORT` say where it listens, and `HOSTS` lists its public names. `ADMIN_TOKEN` is the
first admin's token.

Run these in bash, from the project's top. They build the program and start it. If `DATABASE_URL`
isn't set, it gets a development database of its own.

    stet release
    export ADMIN_TOKEN=$(openssl rand -hex 16)
    kit/bin/with-database out/main &
    until curl -sf 127.0.0.1:8080/healthz > /dev/null; do sleep 1; done

The rest takes the example from upload to sign-off. It uses the ids that an empty database gives.
First the admin adds an analyst and a checker, and issues their tokens:

    as() { curl -s -w '\n' -H "Authorization: Bearer $1" "127.0.0.1:8080$2" "${@:3}"; }
    as $ADMIN_TOKEN /accounts --json '{"name": "Ann", "role": "analyst"}'
    as $ADMIN_TOKEN /accounts --json '{"name": "Cy", "role": "checker"}'
    ANN=$(as $ADMIN_TOKEN /accounts/2/token -X POST | cut -d'"' -f4)
    CY=$(as $ADMIN_TOKEN /accounts/3/token -X POST | cut -d'"' -f4)

The analyst adds a bridge, uploads the three files, and makes a revision of them:

    as $ANN /bridges --json '{"name": "Mill Road", "units": "kN, m"}'
    as $ANN /bridges/1/combinations --json @example/combinations.json
    as $ANN /bridges/1/capacities --data-binary @example/capacities.csv
    as $ANN /bridges/1/forces --data-binary @example/forces.csv
    as $ANN /bridges/1/revisions --json '{"uploads": {"combinations": 1, "capacities": 2, "forces": [3]}}'

The checker reads the summary, ranks the members by shear alone, drills into the pier, and signs:

    as $CY /bridges/1/revisions/1                               # the pier fails, at 1.320
    as $CY '/bridges/1/revisions/1?effect=shear'                # just G1, at 0.575
    as $CY /bridges/1/revisions/1/members/Pier%201%2FA/axial/0  # in "Storm", -270 + 336 = 66
    as $CY /bridges/1/revisions/1/sign-off --json '{"comment": "The pier needs tying down."}'

The storm lifts the pier with a force of 0.9 × -300 + 1.4 × 240 = 66, and it can bear only 50. A
signature says that the summary is right, and not that the bridge passes. So a summary with failing
members can be signed, but one with missing results can't.

## Reading the results
- **A point** is *complete* if it has its capacities, and a force for every load that the
  combinations use. If it lacks a force, it has no high or low, and nor has that effect for the whole
  member, so the `range` of each is null.
- **A member** is `failing` if a complete point is over capacity, `incomplete` if not but a point
  lacks something, and otherwise `passing`. Members are ranked in that order, and then by `share`.
  That comes from the point that uses the most, which is shown as `governing`. An incomplete member
  has none.
- **Unused loads** have forces, but are in no combination, and so in no figure. The summary lists
  them in `unused_loads`, and a checker has to accept them to sign it.
- **A summary for one effect** names it in `effect`, which is otherwise null. Each member's counts,
  figures and rank come from its points with that effect. So does its status, except that **it's
  never `passing` unless the whole member is.** One that's fine in shear, and overloaded or
  incomplete in moment, is `failing` or `incomplete`, with its shear's share and rank. The rest of
  the reply is the whole revision's, including its `counts`.
- **A comparison** lists each member or point that changed, came or went. It gives each entry a list,
  `changed`, which is null if it came or went. That has `capacities` if a capacity changed, came or
  went, and `forces` if any load's force did, used or not. It has `figures` if a point's high, low or
  usage differs, or a member gained or lost a point.
- **Numbers** are fixed-point, with 3 places, or 4 for a factor. Read them as decimals and not floats.
  A load's force times its factor is its *contribution*, which is rounded to 0.001 toward the extreme
  that's sought. A share is rounded up.

## Writing a combination once
A load can have choices, so that one combination stands for all that a design code asks of it. For
example, loads that vary together, such as those of traffic, make up an *action*, and each action in
turn can *lead*, with larger factors than the rest:

    {"combinations": [{"name": "ULS", "loads": [
      {"load": "weight", "factor": 1.35, "min_factor": 1},
      {"load": "tandem", "factor": 1.0125, "optional": true, "leading_factor": 1.35, "action": "traffic"},
      {"load": "lane", "factor": 0.54, "optional": true, "leading_factor": 1.35, "action": "traffic"},
      {"load": "wind", "factor": 0.9, "optional": true, "leading_factor": 1.5, "reversible": true}]}]}

| Field | Which loads may have it | What it means |
|-|-|-|
| `min_factor` | a load that isn't optional | The load takes either this or `factor`. It's from 0 to `factor` |
| `reversible` | any load | If it's true, the load may also act the opposite way |
| `leading_factor` | an optional load | This replaces `factor` while the load's action leads. It's at least `factor`, which can't then be negative |
| `action` | a load with a `leading_factor` | Loads with the same action lead together, and one action leads at a time. It's the load's own name if left out |

Each point's high and low are the worst of all those choices. With forces of 100, 80, 50 and -100,
the high is 135 + 108 + 67.5 + 90 = 400.5, with traffic leading and wind reversed, and the low is
100 - 150 = -50, with wind leading. In a drill-down, a breakdown's `leading` names the action, or is
null if there are none. A contribution has its `force` as uploaded and the `factor` that was applied,
which is negated if `reversed` is true.

**An `action` needs a second load.** A mistyped one would lead on its own, and understate the
extremes. So unless it's its load's own name, it has to be the action of a differently named load
too, in any combination of that upload. A load with a `leading_factor` and no `action` counts under
its own name. Otherwise the upload gets 400, with `field` at the first such `action`, and you correct
it or leave it out. One that breaks this rule is called a *lone action*. All other refusals come first,
even the 404 for an unknown bridge. The rule can't catch these slips, so check for them:
- The same mistake on two differently named loads.
- A wrong action that's the load's own name, or that another load has.
- A forgotten `action`, unless that leaves just one load naming it in the whole upload. So it can be
  forgotten on all of its loads, on one of three, or in one combination if another has it right.

## The API
Below, B stands for `/bridges/:bridge`, and R for `B/revisions/:number`. Anyone with an account may
call a route that names no role.

| Route | Role | What it does |
|-|-|-|
| `POST /accounts`, `POST /accounts/:id/token` | admin | Adds an analyst, checker or admin, or issues a token. A new token ends their last. Account 1's is `ADMIN_TOKEN`, and it can't have another |
| `POST /bridges` | analyst | Adds a bridge, whose name has to be unique. Its `units` are only a label, so all of its uploads have to use them |
| `POST B/combinations`, `B/capacities`, `B/forces` | analyst | Saves an upload |
| `POST B/revisions` | analyst | Works out a revision from `uploads`, with an optional `note`. Earlier uploads can be used again |
| `GET /accounts`, `/bridges`, `B/uploads`, `B/revisions` | | Lists them, a page at a time, with a `?limit=` of 1 to 100. Pass a page's `next` as `?after=` |
| `GET B/combinations/:id` | | Shows those combinations, as uploaded |
| `GET R` | | Shows the summary: members in rank order, each with its status, governing point, and high and low for each effect |
| `GET R?effect=shear` | | Does the same for just the members that have that effect, ranked by the share that it uses. The name is matched exactly, and gets 404 if no point has it, even if it's empty. Escape it, as in `N%2Fz` or `M%2B` |
| `GET R/members/:member` | | Lists the high, low and share at each of its points |
| `GET R/members/:member/:effect/:position` | | Shows the contributions, the loads left out, every combination's totals, and the line that each input came from. `?combination=` breaks down one that doesn't govern |
| `GET B/comparison?before=1&after=2` | | Lists the members that changed, came or went, and counts the rest |
| `GET B/comparison/:member?before=1&after=2` | | Does the same for one member's points |
| `POST R/sign-off` | checker | Signs the summary, with an optional `comment`. `accept_unused_loads` has to name just its `unused_loads`, in any order, or the answer is 409 `unused_loads`. The summary's `sign_off` then has them as `accepted_unused_loads` |

A write that's repeated with the same `Idempotency-Key` header is done once, apart from a new token.

A refusal is JSON with an `error`, which usually names the field or line at fault. But a NUL in a
note, a comment, a bridge's units or an account's name gets a 400 that names no field.

**Names** of members, effects, loads, actions and combinations have up to 80 characters, and are
matched exactly, including case. A new one, or a new bridge's name, can't begin or end with a space,
a control character or any other invisible one. It may end with one variation selector, straight
after a visible character that isn't ASCII.

**There are limits** on sizes:
- A force, a capacity or a position can be up to 100,000,000 in size, and a factor up to 100.
- An upload or a sign-off can be up to 16 MiB, and a note or a comment up to 2,000 characters. A file
  can have 200,000 rows and 100 columns.
- A revision can have 200,000 forces, 50,000 points, 200 loads and 500 combinations. A combination
  with actions counts once for each.

The largest revision takes about 5 seconds. A comparison works out both revisions again, and a summary
for one effect works out its own, so each can take as long as making them. A request that makes,
reads, compares or signs one may use up to 1 GiB.

## What to watch out for
- **A file that was cut short before upload can be taken for a whole one.** A last force of 1200
  may be read as 12, and a member may be lost. Check a file's end, and its upload's `size` in rows.
- **Members and points are only those that a revision's capacities or forces name.** One that's left
  out of both isn't missing, so the rest can pass and be signed. It shows only in a comparison, as
  removed.
- **A gap can hide a larger overload.** A failing member that also has gaps shows the share of its
  complete points, so the true one may be higher.
- **A saved upload with a lone action still makes revisions, and can understate their extremes.** The
  rules for new names, files and actions don't apply to what was saved before them, so check an older
  upload's actions before you use it again.
- **A build from before loads had choices ignores them,** and so would understate the extremes. Stop
  every older copy before anyone uploads those fields, and don't go back to one afterward.
- **Names that only look alike are different.** Two accounts may even share one, so go by their ids.
- **Admins are trusted to give each person one account.** Someone who has two, or an admin, can sign
  their own work. An admin can issue anyone's token, and so can sign in a checker's name.
- **A header that's padded with megabytes of spaces can hold an upload for two minutes,** and then
  get 503.

## What's proved
In short, the calculation is proved, and what's around it is tested. For any rows and combinations
that a revision accepts, it's proved that:
- Each high and low is the worst that the combinations allow, and comes from the one that's named.
- The listed contributions add up exactly to the force. An optional load is among them only if it
  worsens the extreme, and no two of them exclude each other.
- A member is never shown as passing if it lacks a result or is over capacity.
- The members are ranked in the order given above.

Reading the files, saving and fetching rows, JSON and who may call each route are only tested. The
database itself refuses any change to what was signed. The rest of this page has the details.

The proofs start at a revision's rows and the combinations as the analyst wrote them, and end at the
records that are saved or sent. They say that an answer is right, and not that you'll get one, so
they don't rule out a 500, or a 404 for a figure that exists.

**The inputs**
- The calculation uses the loads, factors, directions, actions, optional flags and exclusive groups
  that the analyst wrote. If their names and numbers are well formed, combinations are refused just
  if they break a limit, or a rule here or in NOTES.md.
- No new upload is accepted with a lone action, and that check refuses no other upload.
- Every row reaches its own member and point, and a point has nothing else. No member or point is
  lost or listed twice. Grouping the rows fails only if a force is given twice, or there are too many
  points.

**A point**
- No choice of leader, loads, factors and directions that a combination allows is worse than the
  reported high or low, whether it's rounded or worked out exactly. The combination that's named
  gives that figure, and is the first that does.
- Its `usage` shows its high or its low, whichever takes more of the capacity in that direction. The
  share is that force over that capacity, rounded up.

**The summary**
- A member passes only if all of its points are complete, and no allowed set of loads goes past the
  capacity at any of them. If they're complete, and their highs and lows are within capacity, it does
  pass.
- Its governing figure is one of its points' own, and no complete point uses more of its capacity.
  An incomplete point may be far worse.
- Its high and low for each effect are the worst of that effect's points, and are missing just if
  one of those lacks a force.
- Members are in order of status, then share, then name.
- The counts are those of the listed members. `incomplete_points`, which has to be 0 for a sign-off,
  is 0 just if every point is complete.
- `unused_loads` has just the loads that have a force and are in no combination.

**A summary for one effect**
- Every member that a row names with that effect is listed once, and no other is.
- A member's counts, high, low and governing figure follow the summary's rules, for just its points
  with that effect. `governing` is null just if one of those is incomplete and none is over capacity.
- It's failing if one of those points is over capacity, or else incomplete if one of them is, and
  otherwise has the whole member's status. So it passes only if it's complete and within capacity in
  every effect.
- Members are in order of their status in that effect alone, then share, then name. Where a member
  goes if it's fine in this effect, and failing or incomplete in another, is only tested.

**The drill-down**
- It breaks down the point's own high and low, unless `?combination=` picks another combination.
  That they match the saved summary is checked on every call, as below.
- `leading` is one of the combination's actions, and is null just if it has none.
- Each listed load is there once, with its uploaded force, and a factor and a direction that the
  analyst allowed. It has its leading factor just if its action is the one named. The product is
  rounded as above, and the contributions add up exactly to the force.
- No other choice of that combination is worse, so the force is exactly the worst of its choices.
- An optional load is listed only if it worsens the extreme, and no two listed loads are in one of
  the analyst's exclusive groups.
- Each of the combination's other loads is optional, and is in `left_out` once, with a true reason.
  Either it can't worsen the extreme while that action leads, or it can, but a listed load excludes
  it and is at least as bad once rounded.

**A comparison**
- A comparison of two revisions lists just the members that came or went, or whose capacities, forces
  or figures differ at any point, and counts the rest as unchanged. Each is beside its old self, with
  the change in share, and `changed` names just what differs.
- A member's own comparison is empty just if that member counts as unchanged. It lists each point
  that came or went. Which other points it lists, and their `changed`, are only tested.
- Both assume that they're given the right members and points, each once. Fetching those is only
  tested.

**A sign-off's loads** match just if they're the unused loads, in any order and with any repeats.
Otherwise the refusal is for the first that's lacking, or else the first that doesn't belong. That
nothing is signed without a match is checked by the database, below.

## What's checked at run time
The database refuses these, whichever route or program asks, unless that drops its triggers:
- Changing or removing a bridge, an upload, a revision or a sign-off.
- Changing an account's name or role, or storing a token for account 1.
- Adding a row to an earlier upload, or a member to an earlier revision.
- An upload of forces or capacities that lacks some of its rows, and a revision whose counts aren't
  those of its members, or that names anything but its own bridge's uploads of the right kinds.
- A sign-off by anyone but a checker, by the revision's author, or of missing results.
- A new sign-off whose accepted loads aren't the revision's unused loads.

Each drill-down works its member out again, and fails with 500 if that differs from the saved
summary. So does a summary for one effect, for each member that it lists. The bridge's comparison
fails in the same way if a member's saved lines differ and its points don't.

## What's only tested
These are tested, and not proved:
- Reading files, saving rows and results and reading them back, which revisions a route compares,
  and JSON. A test sends generated rows through all of that, and compares the replies with the
  proved calculation. Another checks that each line of a file is one row.
- Which names and numbers are well formed, and that each member and point can be drilled into.
- In a summary for one effect, the 404s, the rest of the reply, and which of two equal points governs.
- A drill-down's `forces` and `capacity` with their source lines, its `missing_loads`, and every
  combination's totals.
- Which of two equally bad loads is listed, and which of two equal points has an effect's high or
  low.
- Which action, factor and direction win a tie.
- The order of refusals, their words, and which field or line they name.
- Roles, races, and retries after crashes.

The calculation is also compared with models that try every subset of loads, and with writing out
each choice as its own combination. Both comparisons are set against a model that goes by the rows
and the served lists of points, and so is a summary for one effect.

The scripts in test/ run the largest revision and the longest files through the built program. Those
in slow/ do that for the largest member, the most choices, the slowest comparison, the largest
sign-off, the longest names and many large writes at once, and have to be run by hand.
