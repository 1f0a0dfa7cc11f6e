// Assessments as text, for listing staff to read.
import unicode
import ./assessment { Assessment, Gap, NotCounted, Score, Shortfall }
import ./scheme { Name }
import ./share { Percent, Share }

pub fn assessment_text(assessment: Assessment) -> Text {
  earned = "{stars(assessment.stars)} with {assessment.points.with_noun("point")}"
  var text = "{assessment.hotel}: {earned} on {assessment.day}\n"
  text += section("Points", assessment.scores.map(score_row))
  text += section("Room coverage", assessment.coverage.map(item => [
    item.facility,
    share_text(item.share),
  ]))
  text += section("Not counted", assessment.not_counted.map(not_counted_row))
  text += match assessment.next_band {
    some(next) => section("Missing for {stars(next.stars)}", shortfall_rows(next))
    none => "\nThis is the top band.\n"
  }

  text
}

// A heading and an indented table, or nothing if there are no rows.
fn section(heading: Str, rows: [List<Text>]) -> Text {
  if rows.is_empty() { return "" }
  var text = "\n{heading}\n"
  for line in unicode.format_table(rows, []).lines() { text += "  {line}\n" }
  text
}

fn score_row(score: Score) -> List<Text> {
  award = score.award
  where_found = if award.percent < 100 { " in {percent_text(award.percent)} of rooms" } else { "" }
  [score.group, "{award.points}", "{award.facility}{where_found}"]
}

fn not_counted_row(item: NotCounted) -> List<Text> {
  reasons = item.flaws.map(flaw => flaw.explanation).join(", and ")
  [facility_text(item.facility, item.room_type, item.rooms), reasons]
}

fn shortfall_rows(shortfall: Shortfall) -> List<List<Text>> {
  var rows = shortfall.missing.map(gap_row)
  if shortfall.points_short > 0 { rows.push(["points", "{shortfall.points_short} more"]) }
  rows
}

fn gap_row(gap: Gap) -> List<Text> {
  if gap.scope == :hotel { return [gap.facility, "mandatory"] }
  needed = "{Int(gap.rooms_needed).with_noun("room")} ({percent_text(gap.percent)})"
  [gap.facility, "mandatory in {needed}, and counts in {Int(gap.share.covered).with_commas()}"]
}

fn facility_text(facility: Name, room_type: Name?, rooms: Int) -> Text {
  name = room_type else return facility
  "{facility} in {rooms.with_noun("{name} room")}"
}

fn share_text(share: Share) -> Text {
  rooms = "{Int(share.covered).with_commas()} of {Int(share.total).with_noun("room")}"
  "{rooms} ({percent_text(share.percent())})"
}

fn percent_text(percent: Percent) -> Text { "{percent.text().without_trailing_zeros()}%" }

fn stars(count: Int) -> Text {
  if count == 0 { "no stars" } else { count.with_noun("star") }
}
