# Reviews

## 2027-01-07, at 1bd8697
One small bug. No wrong figure, lost data or 500 was found.

### Bug: a member or an effect named `�` is accepted, and can't be drilled into
That's U+FFFD alone, which is what a one-letter name such as σ becomes if a tool reads its file in the
wrong encoding and saves it as UTF-8.

- **Input:** one combination, of the load `w` at factor 1. Capacities of `G,0,�,10,10` and forces of
  `G,0,�,w,20`, each under its usual header. Make a revision R, and `GET R/members/G/%EF%BF%BD/0`.
- **Right answer:** the point's breakdown, with a high of 20, or else a 400 for each file. SPEC.md has
  checkers drill into each figure, and NOTES.md says that a member's or an effect's name has to fit in
  a drill-down's path.
- **What it did:** it took both files, and `GET R/members/G` and `GET R?effect=%EF%BF%BD` gave 200.
  The drill-down gave 404, `effect: it wasn't found`. A member with that name is listed in the summary,
  which can be signed, but its list of points, its drill-downs and its own comparison all give 404.
  `��`, `�1` and `Tr�ger 1` work.

### For the owner to decide
Each follows README.md or NOTES.md, and could still mislead a checker. Capacities here are 100.

1. **An effect's summary can list a failing member last, or not call it failing.** A and C both have
   a moment of 300. A's shear is 10, C's lacks a force, and B has just a shear of 90. For shear, the
   list is C `incomplete`, B `passing` at 0.900, and A `failing` at 0.100. No line says which effect
   A fails in, or that C fails at all. This belongs with the open question in NOTES.md.
2. **A gap can hide a much larger overload.** One point has a weight of 101. Another has a weight of
   900, and lacks its optional traffic. The member is `failing` at just 1.010. With only the second
   point it's `incomplete`, with no share. Neither can be signed.
3. **What never reached the files isn't missed.** B, above, has no moment in either file, and passes.
   A file that was cut short before it was uploaded, so that its last force of 1200 reads `12` with no
   line end, is accepted too. Its member passed, and the summary was signed.

### What was tried
All of it went through the built program, on Postgres.

- **Figures:** 250 random revisions, with ties, gaps, the largest and smallest numbers, and every kind
  of choice. Their 2,850 drill-downs, and their summaries with and without `?effect=`, agreed with a
  new model that writes out each choice.
- **Text:** about 70 odd names, as member, effect, load and combination, on each route that takes one.
  Odd numbers, headers, quotes, line ends, JSON fields and query strings, and paging through lists.
- **Callers:** strangers and wrong roles. 12 repeats of a key, 30 revisions, 20 sign-offs and 10 new
  tokens, each at once. A key used again for another request, and a body cut off on its way.
- **Restarts:** five kills during a large upload and revision, each retried on a second copy. Each
  write was saved once and whole, and a signed summary read the same. The database refused to delete
  or truncate what was signed.
- **Size:** 50,000 members or effects with the longest names, 200 files of forces with 200 exclusive
  loads in 500 combinations, 199,999 unused loads, and 12 large reads at once. None took over 8 s.

## 2027-01-07, a second look, at 44b6c05
Two bugs, both needing odd text, and the first can turn a failure into a pass. No data was lost.

### Bug: a new name can begin with some invisible characters, or be nothing else
U+FE0F and U+034F are two. The first is what can be left when an emoji such as ⚠️ is deleted from the
front of a name.

- **Input:** these combinations, with capacities of `G,0,M,160,160`, and forces of `G,0,M,tandem,80`
  and `G,0,M,lane,50`.

      {"combinations": [{"name": "U", "loads": [
        {"load": "tandem", "factor": 1.0125, "optional": true, "leading_factor": 1.35, "action": "traffic"},
        {"load": "lane", "factor": 0.54, "optional": true, "leading_factor": 1.35, "action": "\ufe0ftraffic"}]}]}

- **Right answer:** 400, as `\u200btraffic` gets. NOTES.md says that a new name can't begin or end
  with an invisible character. Without that character, G fails at 1.097, from a high of 175.5.
- **What it did:** it took them as two actions. G passed at 0.929, from a high of 148.5, and the
  summary was signed. The drill-down's `leading` looks just like `traffic`.
- **Other names:** a member, an effect, a load and a bridge can also begin with U+FE0F, or be just
  that. Beside the bridge `Mill Road`, it took that name with U+FE0F or U+034F at either end, and
  with U+0001 or U+007F at the end. A selector that follows a character, as in 葛 with U+E0100, is
  allowed on purpose, and has a test.

### Bug: the refusal of a NUL doesn't name its field
- **Input:** `POST B/revisions` with good `uploads` and `"note": "a\u0000b"`. The same goes for a
  sign-off's `comment`, a bridge's `units` and an account's `name`.
- **Right answer:** a 400 that names `note`. README.md says that a refusal names the field or line at
  fault.
- **What it did:** 400, with just `{"error": "a value is invalid"}`.

### For the owner to decide
Each follows README.md or NOTES.md, and could still hurt a user.

1. **A mistyped action understates the extremes, with no warning.** With `Traffic` as the second
   action above, G also passes at 0.929, and was signed. A mistyped field or exclusive load is
   refused, and a mistyped load leaves a gap, but nothing catches an action.
2. **Only README.md's warning keeps an older build away.** One from before choices (baa4744) still
   starts on today's database. Take `w` at factor 1 and `reversible`, a force of 100, and capacities
   of 200 and 50. Today's build fails it. The older one made a revision from the same uploads that
   passes at 0.500. Today's build then showed that as passing, and let it be signed, although that
   member's list of points and its `?effect=` gave 500.
3. **An admin can sign in a real checker's name.** They issue Cy a new token, and sign with it. The
   summary says that Cy signed, for good. All that Cy sees is that the old token stops working.
4. **Ditto marks in an ignored column swallow rows.** With a last column `note`, the lines
   `G,5,M,w,10,"` and `G,5,M,snow,900,"` are one row, as CSV has it. If `snow` is in no combination,
   it's then missing from `unused_loads`, and the summary was signed without accepting it. A
   swallowed force of a load that's used does leave a gap, if its point has capacities.
5. **A file made to be slow holds a request for its whole two minutes.** One had 95 extra columns,
   each named with 50,000 spaces and a number, and 100,000 rows. It got 503. With letters in place of
   the spaces it took 1.6 s, and ordinary padding costs little. Only an analyst can send it, and
   four at once didn't hold up other callers, so it isn't counted as a bug.

### What was tried
All of it went through the built program, on Postgres, and is mostly what the first look left out.

- **Comparisons:** 400 pairs of revisions with random changes, each both ways, and 3,226 comparisons
  of one member. Their entries, `changed` and `unchanged`, and the points' `share_change`, agreed
  with a new model.
- **Tracing a figure:** 500 drill-downs' uploads and lines, `missing_loads` and combinations' totals.
  The files were shuffled and split, with blank lines, CR LF, byte-order marks, positions spelled in
  several ways, and notes over two lines that look like rows.
- **Text:** mistyped, repeated and null JSON fields, numbers as spreadsheets write them, two files
  joined, and names that look like another member's path, such as `G/M/0` and `G%2FM`.
- **Older data:** a revision that was made and signed by a real older build (3050769) kept its
  figures and its signature in today's. That build couldn't sign past an unused load.
- **The database:** its connections were cut seven times during a large upload, revision and
  comparison. Each gave 503 or the right answer, and each retried write was saved once. After
  `pg_dump` and `pg_restore`, a signed summary was the same byte for byte, and still couldn't be
  changed.
- **Size:** 30 revisions of 200,000 forces in a row, with no slowing. 40 comparisons of those at once
  were all answered within 27 s. Sign-offs and combinations with millions of tiny entries were each
  refused within a second.
