# Hotel Star Assessment

A library, with a small command, that awards a hotel its star band from mandatory facilities,
optional points and room-by-room coverage, and proposes the cheapest route to the next star.

    stet build src/stars/main.stet -o tmp/stars
    tmp/stars examples/scheme.json examples/seaview.json --on 2027-01-07 --budget 15000

That prints [examples/seaview.txt](examples/seaview.txt): the band, the points, each room share,
what didn't count and why, and this plan.

    Plan for 3 stars, at 14,939.50
      9,000.00  extend restaurant to cover apr-oct
      3,160.00  install tv in 11 Single rooms, with evidence by photo
        735.00  install kettle in 30 Double rooms, with evidence by photo
        269.50  install kettle in 11 Single rooms, with evidence by photo
      1,045.00  install safe in 11 Single rooms, with evidence by document
        240.00  install safe in 2 Double rooms, with evidence by document
         40.00  verify safe in the Double rooms by document, after installing it
        450.00  verify lift by inspection
      This earns 3 stars until 2027-09-30, after which evidence has to be renewed.

`--on` is otherwise today in UTC, `--budget` is otherwise unlimited, and `--json` prints the same
review for a program to read. The command exits with 0 whenever it has assessed the hotel, with 1 for
a mistake in a file, with 2 for a wrong option or a file that can't be read, and with 3 if its output
was lost. A closed pipe ends it quietly with 141.

## The scheme
[examples/scheme.json](examples/scheme.json) has every field.

| Field | Meaning |
|-|-|
| `evidence_valid_days` | Evidence counts from its date until this many days later. |
| `facilities` | For each name, its `scope` (`hotel` or `rooms`) and the weakest `evidence` that will do: `declaration`, `photo`, `document` or `inspection`, in rising order. It has to be available whenever the hotel is open, or in `min_months` of those months. |
| `groups` | Amenities that overlap. Each has a `name` and `awards`, and only the best award that's met earns its `points`. An award names a `facility`, and the `percent` of rooms if that isn't 100. |
| `bands` | For `stars` 1, 2 and so on, the `points` that are needed and the `mandatory` facilities, each with a `percent` if that isn't 100. A band needs all that the lower ones do. |

## The hotel
[examples/seaview.json](examples/seaview.json) has every field. A hotel has a `name`, the months in
which it's `open`, and `room_types`, each with a `name` and a number of `rooms`. The hotel and each
room type have their own `facilities` and `estimates`.

A facility has a `name` and a list of `evidence`, each item with a `kind` and a `date`. Give `rooms`
if it isn't in all the rooms of its type, and `open` if it's seasonal. Seasons are months, such as
`"jun-sep"` or `"dec-mar,jul"`, and are otherwise all year.

An estimate has a `facility`, a `cost`, and one of three kinds of `work`:

| `work` | What it does | Its other fields |
|-|-|-|
| `install` | Adds the facility to any number of the rooms that aren't listed as having it | The `evidence` that the work leaves, and optionally `per_room` on top of `cost`, and `open` |
| `extend` | Opens it in more months | Optionally `open`, for the months to add |
| `verify` | Gets new evidence for it | The kind of `evidence` |

## The library
[stars.stet](stars.stet) has all that callers see, and none of it reads or writes anything. Add it to
a Stet project with `stet add DIR travel/stars`, where DIR is this folder, and then:

    import time
    import travel/stars { Hotel, Scheme, review }

    // The stars that a hotel has, and those that it can have for 15,000.
    fn now_and_next(scheme_json: Str, hotel_json: Str, day: time.Date) -> (Int, Int?) {
      result = review(Scheme.from_json(scheme_json), Hotel.from_json(hotel_json), day, budget: 15_000)
      (result.assessment.stars, if result.proposal is :affordable(plan) { plan.stars } else { none })
    }

`Scheme.new` and `Hotel.new` take records in place of JSON. `assess` and `propose` are the two halves
of `review`, and `hotel.after(plan.steps, day)` is the hotel with a plan carried out.

The planner is exact. Its time and memory grow with the number of estimates times the rooms or points
that are lacking. A resort with 8,669 rooms in 40 types, 300 facilities and 18,000 estimates takes
about 3 seconds. Nothing limits the search, so a small file with millions of points or rooms can use
up the machine's memory (see NOTES.md). `assess` doesn't search.

## What's proved
These hold for any scheme and hotel, of any size, from the records that their files are read into to
the record that `review` returns. They're about calls that return: it isn't proved that none panics.
The claims are beside the code, and most of the lemmas are in src/proofs/.

**The assessment**
- A scheme and a hotel that are accepted have just what staff wrote. No facility is in two groups,
  and no room type has a facility listed or counted in more rooms than it has.
- Points never make up for a missing mandatory facility, and a hotel gets the highest band for which
  it meets that band's requirements and those of every lower one.
- A share meets a threshold just when the whole room counts do, and its percent is rounded down.
- A hotel's points are the sum of the best award that it has met in each group, and its scores name
  those awards.
- A facility counts just where it's open for enough of the hotel's season, and has evidence that's
  both strong enough and current. The order of the four kinds of evidence is only tested.
- The coverage has the true room counts for each of the scheme's room facilities. What's "not counted"
  is just the listings that don't count, which leaves out an amenity that only loses to a better one.
  Each has a reason, but which one is only tested.
- The shortfall has just the mandatory facilities that are missed, the fewest rooms that each needs,
  and the points that are lacking.

**The plan**
- Carrying out a step adds the rooms, months or evidence that its estimate offers, to that facility in
  that place, and changes nothing else. No job costs a hotel a point or a star.
- A plan's steps come from the hotel's own estimates, and install nothing in rooms that are listed as
  having it.
- Carrying them out in order earns just the band that's promised, which is at least the next star.
- The hotel keeps at least that band through the plan's last day, even if the work is all done on a
  later day. With the work done at once, and no evidence that's dated later, it loses the band on the
  day after.
- A plan's cost is the sum of its steps' prices, and it's called affordable just when that's within
  the budget.

A band isn't called out of reach if doing every job would earn it. That's checked on every call.

## What's only tested
- **That no plan is cheaper, and that none exists when a band is called out of reach.** The proofs
  would allow a dear plan, or a list of every job that left one out. Proposals are compared with a
  model that tries every set of jobs on 2,000 small random hotels. A second model, which is checked
  against the first, does the same for 600 hotels with up to 70 room types, or up to 200 rooms in
  one. Those also check that an out-of-reach shortfall is what's left after every job.
- **The text that's printed.** On random hotels of that size, one test follows each printed plan word
  for word, both from the top and in the worst order that it allows, with the jobs on different days.
  Another compares the printed points, shares and shortfalls with the model's.
- **The JSON that's printed.** test/resort.py carries out each plan for the resort above, and recounts
  its rooms. It doesn't check that those plans are the cheapest.
- **Which estimates are called unusable, and why,** against a model on 1,000 small random hotels.
- **Reading the files and options,** and which ones are refused.
- **That another project can add the library.** test/library.sh runs the example above in one.
