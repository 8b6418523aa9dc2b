# Notes

## Open questions about the spec
1. **May a checker sign off a summary that has bad news?** Today one with failing members may be
   signed, since an assessment can rightly find that a bridge is too weak. One with missing results
   may not.
2. **Who sees a bridge?** Today the service belongs to one office, and everyone with an account
   reads every bridge.
3. **Can exclusions overlap,** as when A excludes B and B excludes C, but A goes with C? Today a load
   is in at most one exclusive group, and an overlap is refused. Separate combinations can say it.
4. **Does a permanent load need a second factor for when it helps?** Today a load has one factor in
   a combination, so 1.25 and 0.9 of the weight are two combinations.
5. **Should a load that no combination uses stop a sign-off?** If traffic is uploaded but left out
   of the combinations, a member that it would overload passes. Today `unused_loads` is the only
   warning, and the summary can be signed.
6. **Should a bridge have its own list of members and points?** Today one that's left out of both
   files isn't missing, so the rest can pass and be signed.
7. **Should names that only look alike be refused?** Today "Pier 1" with a no-break space in the
   middle is another member than with a plain one, and two accounts may have the same name.
8. **Should a comparison flag any change to a member's inputs?** Today a member counts as unchanged
   if its line in the summary is, even if a point that doesn't govern has lost most of its capacity.
9. **Must the signer be shown to be another person?** Today only the accounts differ. One person may
   hold two, and an admin can take anyone's token, and so both make a revision and sign it.

## Rules that must always hold
1. The high and the low at a point are the worst that my combinations allow, and the combination
   that's named is one that gives that figure.
2. An optional load is included only when it worsens the extreme being sought.
3. Mutually exclusive loads never appear together.
4. The listed contributions add up exactly to the reported force.
5. A member with missing results is never shown as passing, and nor is one that's over capacity.
6. Members are ranked by the share of capacity that they use, worst first.
7. What a checker signed never changes, and nobody signs off their own work.

## Other rules
- An account has one name and one role for good. An admin manages accounts, and can't upload or
  sign, but can issue anyone's token, so admins are trusted.
- Nothing is ever edited or deleted, and there's no quota on how much an analyst uploads.
- A revision is signed at most once. An older revision can still be signed, and a signature doesn't
  carry over to a newer one.
- A member or point exists if either the capacities or the forces name it. One that's in neither is
  unknown, and shows only as removed in a comparison.
- A missing force is never taken for zero, even for an optional load. A point that lacks one has no
  high or low, and nor has that effect for the whole member.
- An incomplete member has no share. A failing member that also has gaps shows the share of its
  complete points, so the true one may be higher.
- Using exactly all of the capacity passes. That goes by the rounded contributions, each of which
  may add up to 0.001. A capacity of zero is refused, so a member that can bear nothing in one
  direction is given 0.001.
- Ties go to the first combination or load as written, to the first point by effect and position,
  and to the high before the low. Members whose status and rounded share are equal go by name.
- Loads that exclude each other may share a combination only if all of them are optional. A load
  appears once in a combination, and an exclusive group may name only loads that are used.
- An optional load is applied with the sign of its factor, and is never reversed automatically.
- Forces for a load that no combination uses are kept, and the summary lists it in `unused_loads`.
- A file with any bad line is refused whole. That includes a second value for the same thing, a
  number with too many places, and one with an exponent. Two files of forces in one revision can't
  overlap.
- Files are UTF-8 CSV with a header, and at most 200,000 rows and 100 columns. Other columns are
  ignored, though no two may have the same name, and cells are trimmed.
- Names of members, effects, loads and combinations have up to 80 characters, and are matched
  exactly, including case. Positions are matched by value, and are from 0 to 100,000,000.
- A new name of one of those, or of a bridge, can't begin or end with any kind of space or an
  invisible character. Names that are already saved are still read.
- A member's or an effect's name has to fit in a drill-down's path. So a new one can't have a `/` at
  either end or two together, nor `.` or `..` on its own beside a `/`, `\` or `;`.
- A bridge's name is unique. Its `units` are only a label, so all of its uploads have to use them.
