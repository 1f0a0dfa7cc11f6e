// Reviews as text, for listing staff to read.
import unicode
import ./assessment { Assessment, Gap, NotCounted, Score, Shortfall }
import ./plan { Plan }
import ./review { Review, Unusable }
import ./scheme { Name }
import ./season { Season, all_year }
import ./share { Percent, Share }
import ./upgrade { Money, Step }

pub fn review_text(review: Review) -> Text {
  assessment_text(review.assessment)
    + proposal_text(review)
    + section("Estimates that can't be used", review.unusable_estimates.map(unusable_row))
}

fn assessment_text(assessment: Assessment) -> Text {
  earned = "{stars(assessment.stars)} with {assessment.points.with_noun("point")}"
  var text = "{assessment.hotel}: {earned} on {assessment.day}\n"
  text += section("Points", assessment.scores.map(score_row))
  text += section("Room coverage", assessment.coverage.map(item => [
    item.facility,
    share_text(item.share),
  ]))
  text += section("Not counted", assessment.not_counted.map(not_counted_row))
  if assessment.next_band is some(next) {
    text += section("Missing for {stars(next.stars)}", shortfall_rows(next))
  }

  text
}

fn proposal_text(review: Review) -> Text {
  match review.proposal {
    :top_band => "\nThis is the top band.\n"
    :affordable(plan) => plan_text("Plan for {stars(plan.stars)}, at {money(plan.cost)}", plan)
    :over_budget(plan) => {
      excess = plan.cost - (review.budget else panic("only a budget can be exceeded"))
      cheapest = "The cheapest for {stars(plan.stars)} costs {money(plan.cost)}"
      plan_text("No plan is affordable. {cheapest}, which is {money(excess)} over budget", plan)
    }
    :out_of_reach(left) => section(
      "No plan reaches {stars(left.stars)}. After all the estimated work, this would be missing",
      shortfall_rows(left),
    )
  }
}

fn plan_text(heading: Str, plan: Plan) -> Text {
  section(heading, step_rows(plan.steps), [:right])
    + "  This earns {stars(plan.stars)} until {plan.holds_until}, after which evidence has to be renewed.\n"
}

// Extending or verifying a facility covers only the rooms that have it by then, so such a job has
// to wait for the new ones.
fn step_rows(steps: [Step]) -> List<List<Text>> {
  var rows = List<List<Text>>(), installed = Set<(Name?, Name)>()
  for step in steps {
    place: (Name?, Name) = (step.room_type, step.estimate.facility())
    condition = if installed.has(place) { ", after installing it" } else { "" }
    rows.push([money(step.cost), step_text(step) + condition])
    if step.estimate is :install(_) { installed.add(place) }
  }

  rows
}

fn step_text(step: Step) -> Text {
  match step.estimate {
    :install(job) => {
      what = facility_text(job.facility, step.room_type, step.new_rooms)
      season = if job.open == all_year { "" } else { ", open {job.open}" }
      "install {what}{season}, with evidence by {job.evidence}"
    }
    :extend(job) => "extend {place_text(job.facility, step.room_type)} to {season_text(job.open)}"
    :verify(job) => "verify {place_text(job.facility, step.room_type)} by {job.evidence}"
  }
}

fn season_text(season: Season) -> Text {
  if season == all_year { "the hotel's whole season" } else { "cover {season}" }
}

fn unusable_row(item: Unusable) -> List<Text> {
  ["{item.work} {place_text(item.facility, item.room_type)}", item.reason.explanation]
}

// A heading and an indented table, or nothing if there are no rows.
fn section(heading: Str, rows: [List<Text>], alignments: [unicode.Align] = []) -> Text {
  if rows.is_empty() { return "" }
  var text = "\n{heading}\n"
  for line in unicode.format_table(rows, alignments).lines() { text += "  {line}\n" }
  text
}

fn score_row(score: Score) -> List<Text> {
  award = score.award
  where_found = if award.percent < 100 { " in {percent_text(award.percent)} of rooms" } else { "" }
  [score.group, "{award.points}", "{award.facility}{where_found}"]
}

fn not_counted_row(item: NotCounted) -> List<Text> {
  reasons = item.flaws.map(flaw => flaw.explanation).join(", and ")
  [facility_text(item.facility, item.room_type, item.rooms), reasons]
}

fn shortfall_rows(shortfall: Shortfall) -> List<List<Text>> {
  var rows = shortfall.missing.map(gap_row)
  if shortfall.points_short > 0 { rows.push(["points", "{shortfall.points_short} more"]) }
  rows
}

fn gap_row(gap: Gap) -> List<Text> {
  if gap.scope == :hotel { return [gap.facility, "mandatory"] }
  needed = "{Int(gap.rooms_needed).with_noun("room")} ({percent_text(gap.percent)})"
  [gap.facility, "mandatory in {needed}, and counts in {Int(gap.share.covered).with_commas()}"]
}

fn facility_text(facility: Name, room_type: Name?, rooms: Int) -> Text {
  name = room_type else return facility
  "{facility} in {rooms.with_noun("{name} room")}"
}

fn place_text(facility: Name, room_type: Name?) -> Text {
  name = room_type else return facility
  "{facility} in the {name} rooms"
}

fn money(amount: Money) -> Text { amount.text().with_commas() }

fn share_text(share: Share) -> Text {
  rooms = "{Int(share.covered).with_commas()} of {Int(share.total).with_noun("room")}"
  "{rooms} ({percent_text(share.percent())})"
}

fn percent_text(percent: Percent) -> Text { "{percent.text().without_trailing_zeros()}%" }

fn stars(count: Int) -> Text {
  if count == 0 { "no stars" } else { count.with_noun("star") }
}
