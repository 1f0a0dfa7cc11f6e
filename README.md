# Hotel Star Assessment

A library, with a small command, that awards a hotel its star band from mandatory facilities,
optional points and room-by-room coverage, and proposes the cheapest route to the next star.

    stet build -o tmp/stars
    tmp/stars examples/scheme.json examples/seaview.json --on 2027-01-07 --budget 15000

That prints [examples/seaview.txt](examples/seaview.txt): the band, the points, each room share,
what didn't count and why, and this plan.

    Plan for 3 stars, at 14,939.50
      9,000.00  extend restaurant to cover apr-oct
      3,160.00  install tv in 11 Single rooms, with evidence by photo
        735.00  install kettle in 30 Double rooms, with evidence by photo
        269.50  install kettle in 11 Single rooms, with evidence by photo
      1,045.00  install safe in 11 Single rooms, with evidence by document
        240.00  install safe in 2 Double rooms, with evidence by document
         40.00  verify safe in the Double rooms by document
        450.00  verify lift by inspection
      This earns 3 stars until 2027-09-30, after which evidence has to be renewed.

`--on` is otherwise today in UTC, `--budget` is otherwise unlimited, and `--json` prints the same
review for a program to read. The command exits with 0 whenever it has assessed the hotel, with 1 for
a mistake in a file, with 2 for a wrong option or a file that can't be read, and with 3 if its output
was lost.

## The scheme
[examples/scheme.json](examples/scheme.json) has every field.

| Field | Meaning |
|-|-|
| `evidence_valid_days` | Evidence counts from its date until this many days later. |
| `facilities` | For each name, its `scope` (`hotel` or `rooms`) and the weakest `evidence` that will do: `declaration`, `photo`, `document` or `inspection`, in rising order. It has to be available whenever the hotel is open, or in `min_months` of those months. |
| `groups` | Amenities that overlap. Each has a `name` and `awards`, and only the best award that's met earns its `points`. An award names a `facility`, and the `percent` of rooms if that isn't 100. |
| `bands` | For `stars` 1, 2 and so on, the `points` that are needed and the `mandatory` facilities, each with a `percent` if that isn't 100. A band needs all that the lower ones do. |

## The hotel
[examples/seaview.json](examples/seaview.json) has every field. A hotel has a `name`, the months in
which it's `open`, and `room_types`, each with a `name` and a number of `rooms`. The hotel and each
room type have their own `facilities` and `estimates`.

A facility has a `name` and a list of `evidence`, each item with a `kind` and a `date`. Give `rooms`
if it isn't in all the rooms of its type, and `open` if it's seasonal. Seasons are months, such as
`"jun-sep"` or `"dec-mar,jul"`, and are otherwise all year.

An estimate has a `facility`, a `cost`, and one of three kinds of `work`:

| `work` | What it does | Its other fields |
|-|-|-|
| `install` | Adds the facility to any number of the rooms that aren't listed as having it | The `evidence` that the work leaves, and optionally `per_room` on top of `cost`, and `open` |
| `extend` | Opens it in more months | Optionally `open`, for the months to add |
| `verify` | Gets new evidence for it | The kind of `evidence` |

## The library
Only src/main.stet reads or writes anything. From a module in src/:

    import time
    import ./hotel { Hotel }
    import ./review { review }
    import ./scheme { Scheme }

    // The stars that a hotel has, and those that it can have for 15,000.
    fn now_and_next(scheme_json: Str, hotel_json: Str, day: time.Date) -> (Int, Int?) {
      result = review(Scheme.from_json(scheme_json), Hotel.from_json(hotel_json), day, budget: 15_000)
      (result.assessment.stars, if result.proposal is :affordable(plan) { plan.stars } else { none })
    }

`Scheme.new` and `Hotel.new` take records in place of JSON. `assessment.assess` and `plan.propose`
are the two halves of `review`, and `hotel.after(plan.steps, day)` is the hotel with a plan carried
out.

The planner is exact. Its time and memory grow with the number of estimates times the rooms or points
that are lacking, so keep points to the small numbers that real schemes use. A resort with 8,669
rooms, 300 facilities and 18,000 estimates takes about 3 seconds.

## What's proved
These hold for any scheme and hotel once they've been read.

- Points never make up for a missing mandatory facility, and a hotel gets the highest band for which
  it meets that band's requirements and those of every lower one.
- A share meets a threshold only if the whole room counts do, and it's shown rounded down. No room
  type has a facility counted in more rooms than it has.
- A hotel's points are the sum of the best award that it has met in each group.
- A facility counts just where it's open for enough of the hotel's season, and has evidence that's
  both strong enough and current.
- The band that a plan promises is the band that the hotel earns that day with the plan's steps
  applied. Applying a step to the inventory is only tested.
- A plan's cost is the sum of its steps' prices, and it's called affordable just when that's within
  the budget.

**Checked on every call:** that a plan reaches the next star. The planner assesses the upgraded hotel,
and panics before it would return a plan that falls short.

**Only tested:** that no plan is cheaper, that none exists when the band is called out of reach, and
that a promise holds until its last day. These are compared with a model that tries every set of jobs
on small random hotels, and test/resort.py carries out each plan for the resort above. Reading and
checking the files, the explanations, and the text and JSON that are printed are only tested too.
