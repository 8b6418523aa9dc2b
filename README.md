# Governing bridge load cases

An HTTP service on Postgres that combines imported load results into the worst high and low for
every bridge member, and names the combination responsible for each. Analysts upload forces,
capacities and factored combinations, and make a *revision* of them. Checkers read its ranked
summary, drill into any figure, compare it with another revision, and sign it off.

## Running it
`stet release` builds out/main. It needs Postgres 14 or later, named by `DATABASE_URL`, and creates
its own tables. `HOST` and `PORT` say where it listens, and `HOSTS` lists its public names.

    export ADMIN_TOKEN=$(openssl rand -hex 16)
    kit/bin/with-database out/main &    # on a development database, if DATABASE_URL isn't set

Once it's ready, this takes the files in example/ from upload to sign-off:

    as() { curl -s -w '\n' -H "Authorization: Bearer $1" "127.0.0.1:8080$2" "${@:3}"; }
    as $ADMIN_TOKEN /accounts --json '{"name": "Ann", "role": "analyst"}'
    as $ADMIN_TOKEN /accounts --json '{"name": "Cy", "role": "checker"}'
    ANN=$(as $ADMIN_TOKEN /accounts/2/token -X POST | cut -d'"' -f4)
    CY=$(as $ADMIN_TOKEN /accounts/3/token -X POST | cut -d'"' -f4)

    as $ANN /bridges --json '{"name": "Mill Road", "units": "kN, m"}'
    as $ANN /bridges/1/combinations --json @example/combinations.json
    as $ANN /bridges/1/capacities --data-binary @example/capacities.csv
    as $ANN /bridges/1/forces --data-binary @example/forces.csv
    as $ANN /bridges/1/revisions --json '{"uploads": {"combinations": 1, "capacities": 2, "forces": [3]}}'

    as $CY /bridges/1/revisions/1                               # the pier fails, at 1.320
    as $CY /bridges/1/revisions/1/members/Pier%201%2FA/axial/0  # in "Storm", -270 + 336 = 66
    as $CY /bridges/1/revisions/1/sign-off --json '{"comment": "The pier needs tying down."}'

## The API
Anyone with an account may read. Below, B stands for `/bridges/:bridge`, and R for
`B/revisions/:number`.

| Route | Who | What |
|-|-|-|
| `POST /accounts`, `POST /accounts/:id/token` | admin | Adds an analyst, checker or admin. A new token ends their last |
| `POST /bridges` | analyst | Adds a bridge |
| `POST B/combinations`, `B/capacities`, `B/forces` | analyst | Saves an upload, in the form of its file in example/ |
| `POST B/revisions` | analyst | Works out a revision from `uploads`, with an optional `note`. Earlier uploads can be used again |
| `GET /accounts`, `/bridges`, `B/uploads`, `B/revisions` | | Lists them. Pass a page's `next` as `?after=` |
| `GET B/combinations/:id` | | Those combinations, as uploaded |
| `GET R` | | The summary: members in rank order, each with its status, governing point, and high and low for each effect |
| `GET R/members/:member` | | The high, low and share at each of its points |
| `GET R/members/:member/:effect/:position` | | The contributions, the loads left out, every combination's totals, and the line that each input came from. `?combination=` breaks down one that doesn't govern |
| `GET B/comparison?before=1&after=2` | | The members whose line in the summary changed, came or went |
| `GET B/comparison/:member?before=1&after=2` | | The same for one member's points |
| `POST R/sign-off` | checker | Signs the summary, with an optional `comment` |

A write that's repeated with the same `Idempotency-Key` header is done once, apart from a new token.
A refusal is JSON with an `error`, which names the field or line at fault.

- **A point** is a position along a member and an effect there, such as moment or shear. It needs a
  `positive` and a `negative` capacity, both given as sizes, and a force for every load that any
  combination uses.
- **A member** is `failing` if a complete point is over capacity, `incomplete` if not but a point
  lacks something, and otherwise `passing`. They're ranked in that order, and then by `share`.
- **Numbers** are fixed-point: 3 places, or 4 for a factor. Read them as decimals and not floats.
  Each contribution is rounded to 0.001 toward the extreme that's sought, and a share is rounded up.
- **Limits:** forces and capacities up to 100,000,000, factors from -100 to 100, and 16 MiB for an
  upload. A revision has up to 200,000 forces, 50,000 points, 200 loads and 500 combinations, and
  the largest takes about 5 seconds.

## What's proved
These hold for every input on which the calculation returns, from a member's points and the checked
combinations onward.
- No arrangement of loads that a combination allows, worked out exactly, is worse than a point's
  reported high or low, and the combination that's named gives that figure.
- Each contribution is its force times its factor, rounded as above. Every load that isn't optional
  is included, and an optional one only if it worsens the extreme.
- No two contributions are from one exclusive group. This rests on a check of each combination as
  it's built. Putting the loads into the groups that the analyst wrote is only tested.
- The listed contributions add up exactly to the force that they're listed with.
- A member passes only if each of its points has a capacity and every force, and no arrangement of
  loads goes past that capacity. If they're all complete and within capacity, it does pass. Finding
  a member's points in the uploads is only tested.
- A point's share is the least that holds both of its extremes, and no point of a member uses more
  of its capacity than the one that governs.
- Ranking loses no member, and orders them by status and then by share.

## What's checked at run time, or only tested
The database refuses to change or remove an upload, a revision or a sign-off, and refuses a sign-off
by the revision's author or of missing results. Each drill-down works its member out again, and
fails with 500 if that differs from the saved summary.

Only tested: reading files, collecting each effect's high and low along a member, the labels on
contributions, comparisons, roles, saving and JSON, races, and retries after crashes. The
calculation is also compared with models that try every subset of loads, and test/full_size.py runs
the largest revisions through the built program.
