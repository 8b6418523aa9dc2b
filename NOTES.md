# Notes

## Rules that must always hold
1. The high and the low at a point are the worst that my combinations allow, just as if I wrote out
   each of their choices as a separate combination. The one that's named gives that figure.
2. An optional load is included only when it worsens the extreme being sought.
3. Mutually exclusive loads never appear together.
4. In a breakdown, each load appears at most once, with a factor and a direction that I allowed, and
   only the named action leads. The contributions add up exactly to the reported force.
5. A member with missing results is never shown as passing, and nor is one that's over capacity.
6. Members are ranked by the share of capacity that they use, worst first.
7. In a summary for one effect, every member that has the effect is listed once, and no other is. Its
   governing figure is one that its own list of points shows, and no complete point with that effect
   uses more of its capacity.
8. What's saved keeps its figures and signatures, so what a checker signed never changes.
9. Nobody signs off their own work.
10. No summary is newly signed unless its checker has named every load that it ignores.
11. A member that's counted as unchanged has the same capacities, forces and figures at every point.
    It's listed in the bridge's comparison just when its own comparison lists a point.
12. Each line of an accepted file, apart from the header and blank lines, is one row of that upload.
13. Every point in newly uploaded files can be drilled into.

## Other rules
These are the ones that neither SPEC.md nor README.md gives.

**Files and names**
- There's no quota on how much an analyst uploads.
- A bad line includes a second value for the same thing, a number with too many places, and one with
  an exponent.
- Cells are trimmed, and no two columns may have the same name, even if they're ignored.
- A line break is an LF or a CR. It's refused in the header too, and the refusal names the line where
  its cell starts.
- Positions are matched by value, and can't be negative.
- An invisible character is any kind of space, a control character, one that Unicode calls default
  ignorable, or another that shows nothing: U+2800, U+FFF9 to U+FFFC, U+13430 to U+13442, U+16FE4 or
  U+1D159.
- A member's or an effect's name has to fit in a drill-down's path. So a new one can't have a `/` at
  either end or two together, nor `.` or `..` on its own beside a `/`, `\` or `;`. Nor can it be
  just U+FFFD, though a longer name may contain that.

**Combinations**
- An upload needs a combination, each combination needs a load, and no two have the same name.
- A load appears once in a combination, and its fields there apply to that combination alone.
- Loads that exclude each other may share a combination only if all of them are optional. An
  exclusive group has at least two loads, which have to be used, and groups don't overlap.
- A load acts with the sign of its factor. A negative factor that's applied as written isn't
  `reversed`.
- A load that names another as its action leads with it, unless that names a different one.
- The four fields for a load's choices may be left out, but not null. An upload reads back with just
  those it was given. Its factors then have all four places, so one of nearly 16 MiB may be too long
  to send again as is.
- An upload's `size` is the number of combinations as written, however many actions they have.

**Figures**
- The action that leads is chosen for each point and extreme separately, and every other choice for
  each load as well.
- Using exactly all of the capacity passes. That goes by the rounded contributions, each of which
  may add up to 0.001.
- Ties go to the first combination or load as written, to the first point by effect and position,
  and to the high before the low. Members go by name if their status and rounded share are equal.
- Choices are compared once rounded. Of actions that tie, the first in the combination leads, even
  if none of its loads is listed. Then `factor` wins a tie with `min_factor`, and the uploaded
  direction wins one with its reverse. Of rivals that tie, the first is listed even if it's reversed.
- A load that's left out is `excluded_by_another` if it would worsen the extreme, with its factor
  under that leader and in a direction that it may take, and otherwise `does_not_worsen`.
- A comparison goes by the values of the inputs, whichever upload or line holds them.

**Signing off**
- A revision is signed at most once. An older revision can still be signed, and a signature doesn't
  carry over to a newer one.
- The refusal about unused loads comes after every other. It goes by the summary's order for a load
  that's lacking, and by the checker's for a name that doesn't belong.
- A revision can't be signed if its unused loads' names don't fit in a sign-off's 16 MiB.
- A signature from before loads had to be accepted has null for `accepted_unused_loads`.
