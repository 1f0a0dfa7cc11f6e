# Notes

## Open questions
SPEC.md is a brief, so these were decided here. The owner may want them otherwise.

- **Do higher bands inherit the lower ones' minimums?** Yes. A hotel that misses a one-star minimum
  has no stars, whatever else it has.
- **What do seasons do?** A facility counts only if it's available in every month that the hotel is
  open, unless the scheme asks for fewer months, as it might for an outdoor pool. Room types have no
  seasons of their own, so a share is always of all the hotel's rooms.
- **What does evidence do?** A facility counts only with evidence that's strong and recent enough
  for the scheme. The hotel's own word is the weakest kind, and has to be dated too.
- **What's affordable?** The plan is the cheapest one that the hotel's estimates allow. If that's
  over a given budget, it's shown as over budget, and isn't proposed.
- **For how long does a plan's promise hold?** Evidence expires, so "always" can't mean "forever".
  A plan names the last day on which its promise holds. It takes it that what's verified is really
  there, so a hotel that lists a lift that it doesn't have is offered just the inspection.
- **Should the search for a plan have a limit?** It has none, since the spec gives no sizes. With
  prices in step with points of 1, 2, 4 and so on, 24 amenities take 2 GB, and 30 take over 4.5 GB.
  Room types of those sizes do the same. A run that's out of memory prints no band either. The choices
  are to cap rooms and points, or to give up after some work and print the band with no plan.
- **Should a hotel's own season need evidence?** It needs none, and the report doesn't show it. So a
  hotel that says it's open only in July and August gets full credit for what it offers just then.
- **Should a count of rooms in the wrong place stop the assessment?** It does: `rooms` or a `per_room`
  price for the hotel as a whole is refused as a mistake in the file. It could instead be reported and
  passed over, as other misplaced facilities are.

## Rules that must always hold
1. Points never make up for a missing mandatory facility.
2. A hotel gets the highest band that it has earned, and no higher.
3. Room shares come from whole room counts and are never rounded up. No room is counted twice.
4. Of amenities that overlap, only the best earns points.
5. What a hotel can't show evidence for, or doesn't offer while it's open, earns it nothing.
6. Carrying out the proposed upgrades, in order, always earns the band that the plan promises, which
   is at least the next star. The hotel keeps it through the plan's last day.
7. A proposed plan is within the budget, and no cheaper one would earn the next star.
8. A job gives a hotel only what its estimate offers, and never costs it a point or a star.

## Other rules
- Names have to match exactly, including their case. A facility never stands in for another, so a
  hotel whose smart TVs should also count as TVs lists both.
- A facility that the scheme doesn't know, or that's listed for the hotel but assessed by room (or the
  reverse), is reported and earns nothing. It doesn't stop the assessment, and nor does an estimate
  that can't be used, unless it gives `rooms` or `per_room` for the hotel as a whole.
- An estimate is reported if it can't make its facility count in any more rooms, whatever other work is
  done there. One that's merely spare, since the facility would count without it, isn't.
- Two listings of a facility in one room type are about different rooms, and are refused if they add
  up to more rooms than it has. The hotel as a whole can list a facility only once.
- A hotel that's open for fewer months than a facility's `min_months` needs it in all of them.
- Evidence that's dated after the day of the assessment doesn't count, or lengthen a promise.
- A facility can be in only one group, so that it can't earn points twice.
- A field that isn't known is refused, since a misspelled one could drop a requirement. So is a null,
  which doesn't stand for a field's default.
- A plan never installs what the hotel says it already has. It can only verify or extend that.
- Each room type, and the hotel as a whole, has at most one estimate for each kind of work on a
  facility. Estimates are independent: there are no bundles or discounts.
- A facility is extended and verified after any installation, so those jobs cover the new rooms too.
  The printed plan says which jobs have to wait. The rest can be done in any order.
- Of plans that cost the same, the one with fewer jobs wins, and then the one that fits fewer rooms.
- A plan aims at the next star, and promises a higher band if the same work earns it.
- Percents and costs have two decimal places, and all costs are in one currency. A hotel's rooms, a
  number of points and a number of days each have to fit in 32 bits, and the sum of a hotel's
  estimates in 63 bits of cents.
