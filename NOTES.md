# Notes

## Open questions
SPEC.md is a brief, so these were decided here. The owner may want them otherwise.

- **Do higher bands inherit the lower ones' minimums?** Yes. A hotel that misses a one-star minimum
  has no stars, whatever else it has.
- **What do seasons do?** A facility counts only if it's available in every month that the hotel is
  open, unless the scheme asks for fewer months, as it might for an outdoor pool. Room types have no
  seasons of their own, so a share is always of all the hotel's rooms.
- **What does evidence do?** A facility counts only with evidence that's strong and recent enough
  for the scheme. The hotel's own word is the weakest kind, and has to be dated too.
- **What's affordable?** The plan is the cheapest one that the hotel's estimates allow. If that's
  over a given budget, it's shown as over budget, and isn't proposed.
- **For how long does a plan's promise hold?** Evidence expires, so "always" can't mean "forever".
  A plan names the last day on which its promise holds.

## Rules that must always hold
1. Points never make up for a missing mandatory facility.
2. A hotel gets the highest band that it has earned, and no higher.
3. Room shares come from whole room counts and are never rounded up. No room is counted twice.
4. Of amenities that overlap, only the best earns points.
5. What a hotel can't show evidence for, or doesn't offer while it's open, earns it nothing.
6. Carrying out the proposed upgrades always earns the band that the plan promises.
7. A proposed plan is within the budget, and no cheaper one would earn the next star.
