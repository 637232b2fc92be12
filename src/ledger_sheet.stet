// A route's ledger as CSV, for the licensing file.
import csv
import unicode
import ./hop_prediction { is_rain_missing }
import ./ledger { Line }
import ./reports { Report }

// The file's headings, in order. Files that have been filed have these columns, so a new one goes
// at the end.
type Column =
  | route
  | revision
  | objective_s
  | route_verdict
  | hop_number
  | hop
  | length_km
  | frequency_ghz
  | antenna_height_m
  | second_antenna_height_m
  | fade_margin_db
  | separation_m
  | least_separation_m
  | most_separation_m
  | spacing
  | fade_outage_s
  | improvement
  | outage_s
  | share_s
  | spare_s
  | hop_verdict
  | rain_outage_s
  | rain_missing
  | go_outage_s
  | return_frequency_ghz
  | return_antenna_height_m
  | return_second_antenna_height_m
  | return_fade_margin_db
  | return_separation_m
  | return_least_separation_m
  | return_most_separation_m
  | return_spacing
  | return_fade_outage_s
  | return_improvement
  | return_outage_s  // An assumed return has only this cell.
  | two_way
  | fixed_share_s
  | route_rain_missing

// One hop, with all that's needed to work its verdict out again. Every row repeats the route's own
// cells, and there's no row of totals, so a column can be summed as it is.
data Row { report: read Report, route_rain_missing: Bool, hop_number: Int, line: read Line }

pub fn sheet_for(report: Report) -> csv.Writer {
  var sheet = csv.Writer.for_people(',')
  sheet.write_row(Column.all.map(column => Text(column.name)))
  route_rain_missing = report.ledger.hops_missing_rain() > 0
  for at, line in report.ledger.lines {
    row = Row { report, route_rain_missing, hop_number: at + 1, line }

    // This is the writer's only call that takes a format for each cell, and not for each column.
    sheet.write_row_with_nulls(
      Column.all.map(column => row.cell(column)),
      nulls: [],
      kinds: Column.all.map(column => row.format(column)),
    )
  }

  sheet
}

fn Row.cell(self, column: Column) -> Text {
  (hop, go, back) = (@line.prediction.hop, @line.prediction.go, @line.prediction.return_direction)
  match column {
    :route => @report.name
    :revision => "{@report.revision}"
    :objective_s => @report.ledger.objective.text()
    :route_verdict => verdict(@report.ledger.passes)
    :hop_number => "{@hop_number}"
    :hop => hop.name
    :length_km => hop.length_km.text()
    :frequency_ghz => hop.frequency_ghz.text()
    :antenna_height_m => hop.antenna_height_m.text()
    :second_antenna_height_m => hop.diversity?.antenna_height_m.text() else ""
    :fade_margin_db => hop.diversity?.fade_margin_db.text() else ""
    :separation_m => go.separation?.text() else ""
    :least_separation_m => go.allowed.least.text()
    :most_separation_m => go.allowed.most.text()
    :spacing => go.spacing.name
    :fade_outage_s => hop.fade_outage_s.text()
    :improvement => go.improvement.text()
    :outage_s => @line.outage.text()
    :share_s => @line.share.text()
    :spare_s => @line.spare().text()
    :hop_verdict => verdict(@line.passes)
    :rain_outage_s => hop.rain_outage_s?.text() else ""
    :rain_missing => "{is_rain_missing(hop)}"
    :go_outage_s => go.outage.text()
    :return_frequency_ghz => back?.beam.frequency_ghz.text() else ""
    :return_antenna_height_m => back?.beam.antenna_height_m.text() else ""
    :return_second_antenna_height_m => back?.beam.diversity?.antenna_height_m.text() else ""
    :return_fade_margin_db => back?.beam.diversity?.fade_margin_db.text() else ""
    :return_separation_m => back?.separation?.text() else ""
    :return_least_separation_m => back?.allowed.least.text() else ""
    :return_most_separation_m => back?.allowed.most.text() else ""
    :return_spacing => back?.spacing.name else ""
    :return_fade_outage_s => back?.beam.fade_outage_s.text() else ""
    :return_improvement => back?.improvement.text() else ""
    :return_outage_s => @line.return_outage?.text() else ""
    :two_way => "{@report.ledger.two_way}"
    :fixed_share_s => hop.fixed_share_s?.text() else ""
    :route_rain_missing => "{@route_rain_missing}"
  }
}

fn verdict(passes: Bool) -> Text {
  if passes { "pass" } else { "fail" }
}

// A cell's format decides whether the writer puts a ' before it.
fn Row.format(self, column: Column) -> csv.ColumnFormat {
  match column {
    :route => format_for(@report.name)
    :hop => format_for(@line.prediction.hop.name)
    else => :general
  }
}

// As a code, any name with a digit gets a '. As words, MAR12 wouldn't.
fn format_for(name: Str) -> csv.ColumnFormat {
  if reads_as_date(name) { :codes } else { :words }
}

const months =
  "january february march april may june july august september october november december"

// Whether the name has a digit, and its only letters are a month's name or its short form.
fn reads_as_date(name: Str) -> Bool {
  var letters = ""
  for character in name.chars {
    if unicode.is_letter(character) { letters.push_char(character.lower_ascii()) }
  }

  name.bytes.any(byte => byte.is_digit())
    and (letters == "sept"
      or months.words().any(month => letters == month or letters == month[..3]))
}
