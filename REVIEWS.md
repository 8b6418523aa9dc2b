# Reviews

## 2027-01-07, at 1bd8697
One small bug. No wrong figure, lost data or 500 was found.

### Bug: a member or an effect named `�` is accepted, and can't be drilled into
That's U+FFFD alone, which is what a one-letter name such as σ becomes if a tool reads its file in the
wrong encoding and saves it as UTF-8.

- **Input:** one combination, of the load `w` at factor 1. Capacities of `G,0,�,10,10` and forces of
  `G,0,�,w,20`, each under its usual header. Make a revision R, and `GET R/members/G/%EF%BF%BD/0`.
- **Right answer:** the point's breakdown, with a high of 20, or else a 400 for each file. SPEC.md has
  checkers drill into each figure, and NOTES.md says that a member's or an effect's name has to fit in
  a drill-down's path.
- **What it did:** it took both files, and `GET R/members/G` and `GET R?effect=%EF%BF%BD` gave 200.
  The drill-down gave 404, `effect: it wasn't found`. A member with that name is listed in the summary,
  which can be signed, but its list of points, its drill-downs and its own comparison all give 404.
  `��`, `�1` and `Tr�ger 1` work.

### For the owner to decide
Each follows README.md or NOTES.md, and could still mislead a checker. Capacities here are 100.

1. **An effect's summary can list a failing member last, or not call it failing.** A and C both have
   a moment of 300. A's shear is 10, C's lacks a force, and B has just a shear of 90. For shear, the
   list is C `incomplete`, B `passing` at 0.900, and A `failing` at 0.100. No line says which effect
   A fails in, or that C fails at all. This belongs with the open question in NOTES.md.
2. **A gap can hide a much larger overload.** One point has a weight of 101. Another has a weight of
   900, and lacks its optional traffic. The member is `failing` at just 1.010. With only the second
   point it's `incomplete`, with no share. Neither can be signed.
3. **What never reached the files isn't missed.** B, above, has no moment in either file, and passes.
   A file that was cut short before it was uploaded, so that its last force of 1200 reads `12` with no
   line end, is accepted too. Its member passed, and the summary was signed.

### What was tried
All of it went through the built program, on Postgres.

- **Figures:** 250 random revisions, with ties, gaps, the largest and smallest numbers, and every kind
  of choice. Their 2,850 drill-downs, and their summaries with and without `?effect=`, agreed with a
  new model that writes out each choice.
- **Text:** about 70 odd names, as member, effect, load and combination, on each route that takes one.
  Odd numbers, headers, quotes, line ends, JSON fields and query strings, and paging through lists.
- **Callers:** strangers and wrong roles. 12 repeats of a key, 30 revisions, 20 sign-offs and 10 new
  tokens, each at once. A key used again for another request, and a body cut off on its way.
- **Restarts:** five kills during a large upload and revision, each retried on a second copy. Each
  write was saved once and whole, and a signed summary read the same. The database refused to delete
  or truncate what was signed.
- **Size:** 50,000 members or effects with the longest names, 200 files of forces with 200 exclusive
  loads in 500 combinations, 199,999 unused loads, and 12 large reads at once. None took over 8 s.
