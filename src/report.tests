// These tests read the printed report as a hotel would, and compare what it says with the model.
import ./evidence { Kind }
import ./helpers { date, inn, months, small_scheme, today }
import ./hotel { Hotel, Inventory }
import ./model { Job }
import ./review { review }
import ./samples { some_large_case }
import ./scheme { Criteria, Scheme }
import ./upgrade { Estimate, Extend, Install, Verify }

fn printed(criteria: Criteria, inventory: Inventory) -> Text {
  review_text(review(Scheme.new(criteria), Hotel.new(inventory), today))
}

// The cells of each line under the heading that starts with these words.
fn rows_under(report: Str, heading: Str) -> List<List<Text>> {
  found = report.split_text("\n\n").first_where(part => part.starts_with(heading)) else return []
  found.lines()[1..].map(line => cells(line))
}

fn cells(line: Str) -> List<Text> {
  line.split_text("  ").filter(cell => not cell.is_blank()).map(cell => "{cell.trim()}")
}

fn between(text: Str, before: Str, after: Str) -> Str {
  (text.cut_text(before).1 else panic("\"{before}\" isn't in \"{text}\"")).cut_text(after).0
}

fn number(text: Str) -> Int {
  text.replace(",", "").replace(".", "").to_int() else panic("\"{text}\" isn't a number")
}

fn kind(name: Str?) -> Kind {
  Kind.from_name(name else panic("no evidence is named")) else panic("it isn't a kind of evidence")
}

// The job that a line of a plan asks for, going by nothing but its words.
fn read_job(line: Str, hotel_open: Season) -> Job {
  (work, rest) = line.cut(' ')
  words = rest else panic("a job names its facility")
  facility: Name = "{words.replace(",", " ").cut(' ').0}"
  if work == "install" {
    open = if words.contains(", open ") {
      months(between(words, ", open ", ", "))
    } else {
      all_year
    }

    evidence = kind(words.cut_text(", with evidence by ").1)
    estimate = Estimate.install(Install { facility, cost: 0, open, evidence })
    if not words.contains(" in ") { return Job { room_type: none, estimate, new_rooms: 1 } }
    (rooms, name) = between(words, " in ", " room").cut(' ')
    return Job { room_type: "{name else ""}", estimate, new_rooms: u32(number(rooms)) }
  }

  var room_type: Name? = none
  if words.contains(" in the ") { room_type = "{between(words, " in the ", " rooms")}" }
  if work == "verify" {
    evidence = kind(words.cut_text(" by ").1)
    return Job { room_type, estimate: :verify(Verify { facility, cost: 0, evidence }) }
  }

  expect work == "extend"
  open = match words.cut_text(" to cover ").1 {
    some(season) => months(season)
    none if words.ends_with(" to the hotel's whole season") => hotel_open
    none => panic("no months are named")
  }

  Job { room_type, estimate: :extend(Extend { facility, cost: 0, open }) }
}

// Expects that the hotel has an estimate for just this job, and returns its price in cents.
fn quoted_cents(inventory: Inventory, job: Job) -> Int {
  offered = model.possible_jobs(inventory).first_where(offer => {
    offer.room_type == job.room_type
      and offer.estimate.work() == job.estimate.work()
      and offer.estimate.facility() == job.estimate.facility()
  }) else panic("there's no estimate for the job")

  expect job.new_rooms <= offered.new_rooms
  expect match (job.estimate, offered.estimate) {
    (:install(asked), :install(quote)) =>
      asked.open == quote.open and asked.evidence == quote.evidence
    (:extend(asked), :extend(quote)) => asked.open
      == if quote.open == all_year { inventory.open } else { quote.open }
    (:verify(asked), :verify(quote)) => asked.evidence == quote.evidence
    else => false
  }

  model.cents(Job { ..offered, new_rooms: job.new_rooms })
}

// Does each job of the printed plan in turn, and returns the jobs' lines.
fn follow_plan(seed: u64) -> List<Text> {
  (criteria, inventory) = some_large_case(seed)
  report = printed(criteria, inventory)
  var rows = rows_under(report, "Plan for ")
  promise = (rows.pop() else return [])[0]

  var upgraded = copy inventory, cents = 0
  for row in rows {
    job = read_job(row[1], inventory.open)
    expect number(row[0]) == quoted_cents(inventory, job)
    cents += number(row[0])
    upgraded = model.after(upgraded, job, today)
  }

  heading = between(report, "\nPlan for ", "\n")
  earned = model.stars(criteria, upgraded, today)
  expect number(heading.cut(' ').0) == earned and number(between(heading, " at ", "\n")) == cents
  expect number(between(promise, "This earns ", " ")) == earned
  expect earned > model.stars(criteria, inventory, today)
  for day in today.through(date(between(promise, " until ", ","))) {
    expect model.stars(criteria, upgraded, day) >= earned
  }

  rows.map(row => row[1])
}

test "a hotel that follows the printed plan pays the printed price and earns the printed band" {
  set_time_limit(120s)
  var lines = List<Text>()
  for seed in 0..400 { lines.append(follow_plan(u64(seed))) }

  // Each way of wording a job was followed, both in rooms and for the whole hotel.
  for wording in [", open ", " to cover ", " whole season", "verify "] {
    expect lines.any(line => line.contains(wording) and line.contains(" in "))
    expect lines.any(line => line.contains(wording) and not line.contains(" in "))
  }
}

test "a seasonal installation is printed with its months" {
  pool = Install { facility: "outdoor pool", cost: 1200, open: months("jun-aug"), evidence: :photo }
  var inventory = inn(["reception", "lift", "sauna"], tvs: 41)
  inventory.estimates.push(:install(pool))
  report = review_text(review(small_scheme(), Hotel.new(inventory), today))
  expect rows_under(report, "Plan for 3 stars, at 1,200.00")[0]
    == ["1,200.00", "install outdoor pool, open jun-aug, with evidence by photo"]
}
