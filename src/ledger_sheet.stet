// A route's ledger as CSV, for the licensing file.
import csv
import unicode
import ./hop_prediction { is_rain_missing }
import ./ledger { Line }
import ./prediction { Factor }
import ./reports { Report }
import ./route { Decibels, Gigahertz, Kilometers, Meters, Seconds }

// One hop, with all that's needed to work its verdict out again. Every row repeats the route's own
// cells, and there's no row of totals, so a column can be summed as it is. Files that have been
// filed have these columns, so a new one goes at the end.
data Row is csv.Csv {
  route: Text,
  revision: Int,
  objective_s: Seconds,
  route_verdict: Text,
  hop_number: Int,
  hop: Text,
  length_km: Kilometers,
  frequency_ghz: Gigahertz,
  antenna_height_m: Meters,
  second_antenna_height_m: Meters?,
  fade_margin_db: Decibels?,
  separation_m: Meters?,
  least_separation_m: Meters,
  most_separation_m: Meters,
  spacing: prediction.Spacing,
  fade_outage_s: Seconds,
  improvement: Factor,
  outage_s: Seconds,
  share_s: Seconds,
  spare_s: Seconds,
  hop_verdict: Text,
  rain_outage_s: Seconds?,
  rain_missing: Bool,
  go_outage_s: Seconds,
  return_frequency_ghz: Gigahertz?,
  return_antenna_height_m: Meters?,
  return_second_antenna_height_m: Meters?,
  return_fade_margin_db: Decibels?,
  return_separation_m: Meters?,
  return_least_separation_m: Meters?,
  return_most_separation_m: Meters?,
  return_spacing: prediction.Spacing?,
  return_fade_outage_s: Seconds?,
  return_improvement: Factor?,
  return_outage_s: Seconds?,  // An assumed return has only this cell.
  two_way: Bool,
  fixed_share_s: Seconds?,
  route_rain_missing: Bool,
}

fn verdict(passes: Bool) -> Text {
  if passes { "pass" } else { "fail" }
}

const months =
  "january february march april may june july august september october november december"

// Whether the name has a digit, and its only letters are a month's name or its short form.
fn reads_as_date(name: Str) -> Bool {
  var letters = ""
  for character in name.chars {
    if unicode.is_letter(character) { letters.push_char(character.lower_ascii()) }
  }

  name.bytes.any(byte => byte.is_digit())
    and (letters == "sept"
      or months.words().any(month => letters == month or letters == month[..3]))
}

// As a code, any name with a digit gets a '. As words, MAR12 wouldn't.
fn format_for(name: Str) -> csv.ColumnFormat {
  if reads_as_date(name) { :codes } else { :words }
}

// The header's cells and each hop's, with nothing marked yet.
fn plain_rows(report: Report) -> List<List<Text>> {
  var plain = csv.Writer.for_programs(',')
  plain.write_header<Row>()
  route_rain_missing = report.ledger.hops_missing_rain() > 0
  for at, line in report.ledger.lines {
    plain.write_record(row(report, route_rain_missing, at + 1, line)) catch _ {
      panic("each field of a Row fits a cell")
    }
  }

  csv.rows(plain.take_text(), ',') catch _ { panic("a writer's text can be read back") }
}

// `write_record` has one format for a whole column, so the rows are written cell by cell.
pub fn sheet_for(report: Report) -> csv.Writer {
  var sheet = csv.Writer.for_people(',')
  rows = plain_rows(report)
  is_name = rows[0].map(column => column == "route" or column == "hop")
  for cells in rows {
    formats = List.filled_by(cells.size, at => if is_name[at] {
      format_for(cells[at])
    } else {
      csv.ColumnFormat.general
    })

    sheet.write_row_with_nulls(cells, nulls: [], formats)
  }

  sheet
}

fn row(report: Report, route_rain_missing: Bool, hop_number: Int, line: Line) -> Row {
  (hop, go, back) = (line.prediction.hop, line.prediction.go, line.prediction.return_direction)
  Row {
    route: report.name,
    revision: report.revision,
    objective_s: report.ledger.objective,
    route_verdict: verdict(report.ledger.passes),
    hop_number,
    hop: hop.name,
    length_km: hop.length_km,
    frequency_ghz: hop.frequency_ghz,
    antenna_height_m: hop.antenna_height_m,
    second_antenna_height_m: hop.diversity?.antenna_height_m,
    fade_margin_db: hop.diversity?.fade_margin_db,
    separation_m: go.separation,
    least_separation_m: go.allowed.least,
    most_separation_m: go.allowed.most,
    spacing: go.spacing,
    fade_outage_s: hop.fade_outage_s,
    improvement: go.improvement,
    outage_s: line.outage,
    share_s: line.share,
    spare_s: line.spare(),
    hop_verdict: verdict(line.passes),
    rain_outage_s: hop.rain_outage_s,
    rain_missing: is_rain_missing(hop),
    go_outage_s: go.outage,
    return_frequency_ghz: back?.beam.frequency_ghz,
    return_antenna_height_m: back?.beam.antenna_height_m,
    return_second_antenna_height_m: back?.beam.diversity?.antenna_height_m,
    return_fade_margin_db: back?.beam.diversity?.fade_margin_db,
    return_separation_m: back?.separation,
    return_least_separation_m: back?.allowed.least,
    return_most_separation_m: back?.allowed.most,
    return_spacing: back?.spacing,
    return_fade_outage_s: back?.beam.fade_outage_s,
    return_improvement: back?.improvement,
    return_outage_s: line.return_outage,
    two_way: report.ledger.two_way,
    fixed_share_s: hop.fixed_share_s,
    route_rain_missing,
  }
}
