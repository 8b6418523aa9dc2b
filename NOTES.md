# Notes

## Open questions about the spec
1. **May a checker sign off a summary that has bad news?** Today one with failing members may be
   signed, since an assessment can rightly find that a bridge is too weak. One with missing results
   may not.
2. **Who sees a bridge?** Today the service belongs to one office, and everyone with an account
   reads every bridge.
3. **Can exclusions overlap,** as when A excludes B and B excludes C, but A goes with C? Today a load
   is in at most one exclusive group, and an overlap is refused. Separate combinations can say it.
4. **Does a permanent load need a second factor for when it helps?** Today a load has one factor in
   a combination, so 1.25 and 0.9 of the weight are two combinations.

## Rules that must always hold
1. The high and the low at a point are the worst that my combinations allow, and the combination
   that's named is one that gives that figure.
2. An optional load is included only when it worsens the extreme being sought.
3. Mutually exclusive loads never appear together.
4. The listed contributions add up exactly to the reported force.
5. A member with missing results is never shown as passing, and nor is one that's over capacity.
6. Members are ranked by the share of capacity that they use, worst first.
7. What a checker signed never changes, and nobody signs off their own work.
