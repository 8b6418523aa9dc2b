# Notes

## Rules that must always hold
1. The high and the low at a point are the worst that my combinations allow, and the combination
   that's named is one that gives that figure.
2. An optional load is included only when it worsens the extreme being sought.
3. Mutually exclusive loads never appear together.
4. The listed contributions add up exactly to the reported force.
5. A member with missing results is never shown as passing, and nor is one that's over capacity.
6. Members are ranked by the share of capacity that they use, worst first.
7. What a checker signed never changes, and nobody signs off their own work.
8. No summary is newly signed unless its checker has named every load that it ignores.
9. A member that's counted as unchanged has the same capacities, forces and figures at every point.
10. A member is listed in the bridge's comparison just when its own comparison lists a point.
11. A combination's high and low are exactly what they'd be if I wrote out each of its choices as a
    separate combination.
12. In a breakdown, each load appears at most once, with a factor and a direction that I allowed,
    and only the named action leads.
13. A member's governing figure for an effect is one that its own list of points shows, and no
    complete point with that effect uses more of its capacity.
14. In a summary for one effect, every member that has the effect is listed once, and no other is.
15. Each line of an accepted file, apart from the header and blank lines, is one row of that upload.
16. Every point in newly uploaded files can be drilled into.
17. What's already saved keeps its figures and signatures.

## Other rules
- An account has one name and one role for good. An admin manages accounts, and can't upload or
  sign, but can issue anyone's token. Admins are trusted to give each person one account.
- Every account reads every bridge.
- Nothing is ever edited or deleted, and there's no quota on how much an analyst uploads.
- A revision is signed at most once. An older revision can still be signed, and a signature doesn't
  carry over to a newer one.
- A summary with failing members may be signed, and one with missing results may not.
- A sign-off has to accept exactly the summary's unused loads, in any order, and a repeat counts
  once. Its refusal names the first that's lacking, in the summary's order, or else the first name
  given that doesn't belong. Every other refusal comes before that one.
- A sign-off is at most 16 MiB, so a revision whose unused loads' names take more can't be signed.
- A signature from before loads had to be accepted stands, with null for `accepted_unused_loads`.
- A revision's files are its only list of members and points. One exists if either the capacities or
  the forces name it. One that's in neither is unknown, and shows only as removed in a comparison.
- A comparison lists a member or a point that's in both revisions just when its capacities, its
  forces or its figures differ. That counts unused loads, and points that don't govern. Inputs are
  compared by value, whichever upload or line holds them.
- A missing force is never taken for zero, even for an optional load. A point that lacks one has no
  high or low, and nor has that effect for the whole member. The `range` of each is null, even in a
  revision that was saved without that key.
- An incomplete member has no share, except for an effect whose own points are all complete. A
  failing member that also has gaps shows the share of its complete points, so the true one may be
  higher.
- In a summary for one effect, a member's counts of points, figures and rank come from its points
  with that effect. So does its status, unless those pass, when it's that of the whole member. The
  rest of the reply is the whole revision's.
- An effect that no point has gets 404, even if it's empty or couldn't be a name.
- Using exactly all of the capacity passes. That goes by the rounded contributions, each of which
  may add up to 0.001. A capacity of zero is refused, so a member that can bear nothing in one
  direction is given 0.001.
- Ties go to the first combination or load as written, to the first point by effect and position,
  and to the high before the low. Members whose status and rounded share are equal go by name.
- Loads that exclude each other may share a combination only if all of them are optional. Exclusive
  groups don't overlap, and may name only loads that are used.
- A load appears once in a combination, and its fields there apply to that combination alone.
- A load that isn't optional may have a `min_factor`, from 0 to its `factor`, and takes either.
- A load acts with the sign of its factor, and the opposite way too only if it's `reversible`. A
  negative factor that's applied as written isn't `reversed`.
- An optional load whose `factor` isn't negative may have a `leading_factor` that's no less, which it
  takes while its action leads. Only such a load may name an `action`, and the default is its own
  name. So a load that names another as its action leads with it, unless that names a different one.
- In a new upload, an `action` that isn't its load's own name has to be the action of a differently
  named load too, in any combination. The first that isn't is refused, after every other refusal,
  including the 404 for an unknown bridge.
- Those four fields may be left out, but not null. An upload reads back with just those it was given.
  Its factors then have all four places, so one of nearly 16 MiB may be too long to send again as is.
- If a combination has actions, exactly one leads at a time. Its loads are still optional, and
  exclusive groups still hold. All else is chosen for each load, point and extreme separately.
- Choices are compared once rounded. Of actions that tie, the first in the combination leads, even
  if none of its loads is listed. Then `factor` wins a tie with `min_factor`, and the uploaded
  direction wins one with its reverse. Of rivals that tie, the first is listed even if it's reversed.
- A load that's left out is `excluded_by_another` if it would worsen the extreme, with its factor
  under that leader and in a direction that it may take, and otherwise `does_not_worsen`.
- Toward the limit of 500, a combination with actions counts once for each. An upload's `size` is
  the number of combinations as written.
- Forces for a load that no combination uses are kept, and the summary lists it in `unused_loads`.
- A file with any bad line is refused whole. That includes a second value for the same thing, a
  number with too many places, and one with an exponent. Two files of forces in one revision can't
  overlap.
- Files are UTF-8 CSV with a header, and at most 200,000 rows and 100 columns. Other columns are
  ignored, though no two may have the same name, and cells are trimmed.
- No cell of a new file has a line break, even in the header or an ignored column. That's an LF or a
  CR, and the refusal names the line where the cell starts.
- Names of members, effects, loads, actions and combinations have up to 80 characters, and are
  matched exactly, including case. Positions are matched by value, and are from 0 to 100,000,000.
- A new name of one of those, or of a bridge, can't begin or end with any kind of space or an
  invisible character. It may end with one variation selector, straight after a visible character
  that isn't ASCII. Invisible means a control character, one that Unicode calls default ignorable,
  or another that shows nothing: U+2800, U+FFF9 to U+FFFC, U+13430 to U+13442, U+16FE4 or U+1D159.
- Names that only look alike are different, as with a no-break space in the middle of one. Two
  accounts may share a name, and are told apart by id.
- A member's or an effect's name has to fit in a drill-down's path. So a new one can't have a `/` at
  either end or two together, nor `.` or `..` on its own beside a `/`, `\` or `;`. Nor can it be
  just U+FFFD, though a longer name may contain that.
- A bridge's name is unique. Its `units` are only a label, so all of its uploads have to use them.
- The rules for new names, files and actions don't apply to what's saved. That's still read, and
  saved uploads can go into new revisions.
