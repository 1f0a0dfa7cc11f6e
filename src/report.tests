// These tests read the printed report as a hotel would, and compare what it says with the model.
import time
import ./evidence { Kind }
import ./helpers { date, inn, install, months, small_scheme, today, verify }
import ./hotel { Entry, Hotel, Inventory }
import ./model { Job }
import ./review { review }
import ./samples { some_large_case }
import ./scheme { Criteria, Scheme, Scope }
import ./upgrade { Estimate, Extend, Install, Verify }

fn printed(criteria: Criteria, inventory: Inventory) -> Text {
  review_text(review(Scheme.new(criteria), Hotel.new(inventory), today))
}

// The cells of each line under the heading that starts with these words.
fn rows_under(report: Str, heading: Str) -> List<List<Text>> {
  found = report.split_text("\n\n").first_where(part => part.starts_with(heading)) else return []
  found.lines()[1..].map(line => cells(line))
}

fn cells(line: Str) -> List<Text> {
  line.split_text("  ").filter(cell => not cell.is_blank()).map(cell => "{cell.trim()}")
}

fn between(text: Str, before: Str, after: Str) -> Str {
  (text.cut_text(before).1 else panic("\"{before}\" isn't in \"{text}\"")).cut_text(after).0
}

fn number(text: Str) -> Int {
  text.replace(",", "").replace(".", "").to_int() else panic("\"{text}\" isn't a number")
}

fn kind(name: Str?) -> Kind {
  Kind.from_name(name else panic("no evidence is named")) else panic("it isn't a kind of evidence")
}

const waits = ", after installing it"

// The job that a line of a plan asks for, going by nothing but its words.
fn read_job(line: Str, hotel_open: Season) -> Job {
  (work, rest) = line.trim_suffix(waits).cut(' ')
  words = rest else panic("a job names its facility")
  facility: Name = "{words.replace(",", " ").cut(' ').0}"
  if work == "install" {
    open = if words.contains(", open ") {
      months(between(words, ", open ", ", "))
    } else {
      all_year
    }

    evidence = kind(words.cut_text(", with evidence by ").1)
    estimate = Estimate.install(Install { facility, cost: 0, open, evidence })
    if not words.contains(" in ") { return Job { room_type: none, estimate, new_rooms: 1 } }
    (rooms, name) = between(words, " in ", " room").cut(' ')
    return Job { room_type: "{name else ""}", estimate, new_rooms: u32(number(rooms)) }
  }

  var room_type: Name? = none
  if words.contains(" in the ") { room_type = "{between(words, " in the ", " rooms")}" }
  if work == "verify" {
    evidence = kind(words.cut_text(" by ").1)
    return Job { room_type, estimate: :verify(Verify { facility, cost: 0, evidence }) }
  }

  expect work == "extend"
  open = match words.cut_text(" to cover ").1 {
    some(season) => months(season)
    none if words.ends_with(" to the hotel's whole season") => hotel_open
    none => panic("no months are named")
  }

  Job { room_type, estimate: :extend(Extend { facility, cost: 0, open }) }
}

// Expects that the hotel has an estimate for just this job, and returns its price in cents.
fn quoted_cents(inventory: Inventory, job: Job) -> Int {
  offered = model.possible_jobs(inventory).first_where(offer => {
    offer.room_type == job.room_type
      and offer.estimate.work() == job.estimate.work()
      and offer.estimate.facility() == job.estimate.facility()
  }) else panic("there's no estimate for the job")

  expect job.new_rooms <= offered.new_rooms
  expect match (job.estimate, offered.estimate) {
    (:install(asked), :install(quote)) =>
      asked.open == quote.open and asked.evidence == quote.evidence
    (:extend(asked), :extend(quote)) => asked.open
      == if quote.open == all_year { inventory.open } else { quote.open }
    (:verify(asked), :verify(quote)) => asked.evidence == quote.evidence
    else => false
  }

  model.cents(Job { ..offered, new_rooms: job.new_rooms })
}

// Does each job of the printed plan in turn, and returns the jobs' lines.
fn follow_plan(seed: u64) -> List<Text> {
  (criteria, inventory) = some_large_case(seed)
  report = printed(criteria, inventory)
  var rows = rows_under(report, "Plan for ")
  promise = (rows.pop() else return [])[0]

  var upgraded = copy inventory, cents = 0
  for row in rows {
    job = read_job(row[1], inventory.open)
    expect number(row[0]) == quoted_cents(inventory, job)
    cents += number(row[0])
    upgraded = model.after(upgraded, job, today)
  }

  heading = between(report, "\nPlan for ", "\n")
  earned = model.stars(criteria, upgraded, today)
  expect number(heading.cut(' ').0) == earned and number(between(heading, " at ", "\n")) == cents
  expect number(between(promise, "This earns ", " ")) == earned
  expect earned > model.stars(criteria, inventory, today)
  last_day = date(between(promise, " until ", ","))
  for day in today.through(last_day) { expect model.stars(criteria, upgraded, day) >= earned }

  lines = rows.map(row => row[1])
  expect model.stars(criteria, done_awkwardly(inventory, lines, last_day), last_day) >= earned
  lines
}

// Does the jobs in the worst order that their words allow, which puts the installations late, and
// spreads them over the days of the promise.
fn done_awkwardly(take hotel: Inventory, lines: [Text], last_day: time.Date) -> Inventory {
  in_turn = lines.reversed().sorted_by(line => (line.ends_with(waits), line.starts_with("install")))
  for at, line in in_turn {
    delay = time.days_between(today, last_day) * (at + 1) / in_turn.size
    job = read_job(line, hotel.open)
    hotel = model.after(hotel, job, today.plus_days(delay) else panic("it's before the last day"))
  }

  hotel
}

test "a hotel that follows the printed plan pays the printed price and earns the printed band" {
  set_time_limit(120s)
  var lines = List<Text>()
  for seed in 0..400 { lines.append(follow_plan(u64(seed))) }

  // Each way of wording a job was followed, both in rooms and for the whole hotel.
  for wording in [", open ", " to cover ", " whole season", "verify "] {
    expect lines.any(line => line.contains(wording) and line.contains(" in "))
    expect lines.any(line => line.contains(wording) and not line.contains(" in "))
  }
}

test "a seasonal installation is printed with its months" {
  pool = Install { facility: "outdoor pool", cost: 1200, open: months("jun-aug"), evidence: :photo }
  var inventory = inn(["reception", "lift", "sauna"], tvs: 41)
  inventory.estimates.push(:install(pool))
  report = review_text(review(small_scheme(), Hotel.new(inventory), today))
  expect rows_under(report, "Plan for 3 stars, at 1,200.00")[0]
    == ["1,200.00", "install outdoor pool, open jun-aug, with evidence by photo"]
}

test "a job that has to wait for an installation says so" {
  var inventory = inn(["reception", "indoor pool"], tvs: 41)
  inventory.estimates = [install("lift", 900, evidence: :photo), verify("lift", 50)]
  report = review_text(review(small_scheme(), Hotel.new(inventory), today))
  expect rows_under(report, "Plan for 3 stars")[..2] == [
    ["900.00", "install lift, with evidence by photo"],
    ["50.00", "verify lift by inspection, after installing it"],
  ]
}

fn counted(number: Int, noun: Str) -> Text {
  "{number.with_commas()} {noun}{if number == 1 { "" } else { "s" }}"
}

fn shown(basis_points: Int) -> Text {
  hundredths = if basis_points % 100 == 0 { "" } else { ".{(basis_points % 100).zero_pad(2)}" }
  "{basis_points / 100}{hundredths.trim_suffix("0")}%"
}

fn expected_scores(criteria: Criteria, hotel: Inventory) -> List<List<Text>> {
  criteria.groups.filter_map(group => {
    earned = group.awards.filter(award => {
      award.points > 0 and model.has(criteria, hotel, today, award.facility, award.percent.units)
    })

    best = try earned.min_by(award => -Int(award.points))
    share = if best.percent == 100 { "" } else { " in {shown(best.percent.units)} of rooms" }
    row: List<Text> = [group.name, "{best.points}", "{best.facility}{share}"]
    row
  })
}

fn expected_coverage(criteria: Criteria, hotel: Inventory) -> List<List<Text>> {
  var rows = List<List<Text>>()
  for name, facility in criteria.facilities {
    if facility.scope == :hotel { continue }
    rooms = model.rooms_with(criteria, hotel, today, name)
    covered = rooms.count(has_it => has_it)
    share = shown(covered * 10_000 / rooms.size)
    rows.push([name, "{covered.with_commas()} of {counted(rooms.size, "room")} ({share})"])
  }

  rows
}

fn expected_not_counted(criteria: Criteria, hotel: Inventory) -> List<Text> {
  var found = List<Text>()
  for entry in hotel.facilities {
    if is_wasted(criteria, hotel, entry, :hotel) { found.push(entry.name) }
  }

  for room_type in hotel.room_types {
    for entry in room_type.facilities {
      rooms = counted(entry.rooms else room_type.rooms, "{room_type.name} room")
      if is_wasted(criteria, hotel, entry, :rooms) { found.push("{entry.name} in {rooms}") }
    }
  }

  found
}

fn is_wasted(criteria: Criteria, hotel: Inventory, entry: Entry, scope: Scope) -> Bool {
  criteria.facilities[entry.name].scope != scope or not model.counts(criteria, hotel, entry, today)
}

// In alphabetical order.
fn expected_shortfall(criteria: Criteria, hotel: Inventory, goal: Int) -> List<List<Text>> {
  bands = criteria.bands[..goal]
  var rows = List<List<Text>>()
  for name, facility in criteria.facilities {
    minimums = bands.flat_map(band => band.mandatory).filter(item => item.facility == name)
    highest = minimums.map(item => item.percent.units).max() else continue
    if model.has(criteria, hotel, today, name, highest) { continue }
    if facility.scope == :hotel {
      rows.push([name, "mandatory"])
      continue
    }

    rooms = model.rooms_with(criteria, hotel, today, name)
    var needed = 0
    while needed * 10_000 / rooms.size < highest { needed += 1 }
    covered = rooms.count(has_it => has_it).with_commas()
    rows.push([
      name,
      "mandatory in {counted(needed, "room")} ({shown(highest)}), and counts in {covered}",
    ])
  }

  short = (bands.map(band => Int(band.points)).max() else 0) - model.points(criteria, hotel, today)
  if short > 0 { rows.push(["points", "{short} more"]) }
  rows.sorted()
}

fn check_figures(seed: u64) {
  (criteria, hotel) = some_large_case(seed)
  report = printed(criteria, hotel)
  earned = model.stars(criteria, hotel, today)
  band = if earned == 0 { "no stars" } else { counted(earned, "star") }
  points = counted(model.points(criteria, hotel, today), "point")
  expect report.starts_with("Inn: {band} with {points} on 2027-01-07\n")
  expect rows_under(report, "Points") == expected_scores(criteria, hotel)
  expect rows_under(report, "Room coverage") == expected_coverage(criteria, hotel)
  expect rows_under(report, "Not counted").map(row => row[0])
    == expected_not_counted(criteria, hotel)
  if earned == criteria.bands.size { return }

  next = counted(earned + 1, "star")
  expect rows_under(report, "Missing for {next}").sorted()
    == expected_shortfall(criteria, hotel, earned + 1)
  if report.contains("\nPlan for ") { return }

  var at_best = copy hotel
  for job in model.possible_jobs(hotel) { at_best = model.after(at_best, job, today) }
  expect rows_under(report, "No plan reaches {next}").sorted()
    == expected_shortfall(criteria, at_best, earned + 1)
}

test "the printed points, shares and shortfalls of a large hotel are the model's" {
  set_time_limit(120s)
  for seed in 0..300 { check_figures(u64(seed)) }
}
