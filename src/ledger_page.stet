// A route's ledger, hop by hop, as HTML.
import markup
import ./hop_prediction { is_rain_missing, rainy_ghz }
import ./ledger { Ledger, Line }
import ./prediction { Prediction }
import ./reports { Report }
import ./route { Frequency, Hop, is_full, max_hops, Outage, Seconds }

pub fn content(report: Report) -> Html {
  ledger = report.ledger
  rows = List.filled_by(ledger.lines.size, at => row(report, at + 1, ledger.lines[at]))
  failing = ledger.lines.count(line => not line.passes)
  summary: Text = if ledger.passes {
    "Every hop is within its share."
  } else {
    "Hops over their share: {failing} of {ledger.lines.size}."
  }

  objective: Html = if ledger.two_way {
    """
      The objective is <strong>two-way</strong>, for both directions together. A hop's predicted outage is its rain plus both directions' outages.
      """
  } else {
    """
      The objective is <strong>for each direction</strong>. A hop's predicted outage is its rain plus the larger of its directions' outages.
      """
  }

  add_link: Html = if is_full(ledger.lines.size) {
    "This route is full, at {max_hops} hops"
  } else {
    """
      <a href="/routes/{report.id}/hops/{ledger.lines.size + 1}/insert?revision={report.revision}">Add a hop</a>
      """
  }

  """
    <p class="summary">Route verdict: {verdict(ledger.passes)} {summary}{rain_warning(ledger)}</p>
    <p>Revision {report.revision}. Times are in seconds a year, and {how_shared(ledger)}.</p>
    <p>{objective}</p>
    <table>
    <thead><tr>
    <th class="number">#</th><th>Hop</th><th class="number">Length (km)</th>
    <th class="number">Rain (s)</th><th class="number">Go (s)</th><th class="number">Return (s)</th>
    <th class="number">Predicted outage (s)</th><th class="number">Share (s)</th>
    <th class="number">Spare (s)</th><th>Verdict</th>
    </tr></thead>
    <tbody>{rows}</tbody>
    <tfoot><tr>
    <td></td><th>Whole route</th><td class="number">{ledger.length().text()}</td>
    <td></td><td></td><td></td>
    <td class="number">{ledger.outage().text()}</td><td class="number">{ledger.objective.text()}</td>
    <td></td><td>{verdict(ledger.passes)}</td>
    </tr></tfoot>
    </table>
    <p class="actions">{add_link} ·
    <a href="/routes/{report.id}/edit">Edit route</a> ·
    <a href="/routes/{report.id}/ledger.csv">Download as CSV</a></p>
    """
}

fn rain_warning(ledger: Ledger) -> Html {
  count = ledger.hops_missing_rain()
  if count == 0 { return "" }
  " <strong class='flag'>Rain is missing for {count.with_noun("hop", "hops")}.</strong>"
}

fn how_shared(ledger: Ledger) -> Text {
  fixed = ledger.lines.filter_map(line => line.prediction.hop.fixed_share_s)
  if fixed.is_empty() {
    return "each hop has a share of the objective in proportion to its length"
  }

  if fixed.size == ledger.lines.size { return "every hop has a fixed share of the objective" }

  total = fixed.sum(share => Seconds(share))
  "fixed shares take {total} of the objective. The hops that have none share the remaining "
    + "{ledger.objective - total} in proportion to their lengths"
}

fn row(report: Report, number: Int, line: Line) -> Html {
  (hop, go) = (line.prediction.hop, line.prediction.go)
  """
    <tr>
    <td class="number">{number}</td>
    <th scope="row"><a href="/routes/{report.id}/hops/{number}/edit?revision={report.revision}">{hop.name}</a></th>
    <td class="number">{hop.length_km.text()}</td>
    {part_cell(line, hop.rain_outage_s, rain(hop))}
    {part_cell(line, go.outage, direction(go))}
    {part_cell(line, line.return_outage, return_direction(line))}
    <td class="number">{line.outage.text()}</td>
    <td class="number">{share(line)}</td>
    <td class="number">{line.spare().text()}</td>
    <td>{verdict(line.passes)}</td>
    </tr>
    """
}

// The cell for one part of a hop's outage, which stands out if it makes the hop fail.
fn part_cell(line: Line, outage: Outage?, shown: Html) -> Html {
  fault = if outage is some(seconds) { line.fault_in(seconds) } else { none }
  reason = match fault {
    none => return "<td class='number'>{shown}</td>"
    some(:over_share) => "Over the share by itself"
    some(:largest) => "Largest part of the failing sum"
  }

  "<td class='number at-fault'>{shown}<strong class='reason'>{reason}</strong></td>"
}

fn share(line: Line) -> Html {
  if line.prediction.hop.fixed_share_s is none { return "{line.share.text()}" }
  "{line.share.text()}<small>Fixed</small>"
}

fn rain(hop: Hop) -> Html {
  if hop.rain_outage_s is some(seconds) { return "{seconds.text()}" }
  if not is_rain_missing(hop) { return "Not given" }
  "<strong class='flag'>Missing</strong><small>Rain matters from {gigahertz(rainy_ghz)}</small>"
}

fn return_direction(line: Line) -> Html {
  if line.prediction.return_direction is some(back) { return direction(back) }
  assumed = line.return_outage else return "Not given"
  """
    {assumed.text()} <strong class="flag">Assumed</strong>
    <small>The go direction's fade outage again</small><small>No credit: no return entered</small>
    """
}

fn gigahertz(frequency: Frequency) -> Text { "{frequency.text().without_trailing_zeros()} GHz" }

// A direction's outage, its credit or why it has none, and the separations that would earn some.
fn direction(predicted: Prediction) -> Html {
  beam = predicted.beam
  earned: Text = if predicted.spacing is :allowed {
    "Credit: outage ÷ {predicted.improvement}"
  } else {
    "No credit: {predicted.spacing.description}"
  }

  allowed = predicted.allowed
  apart: Text = if predicted.separation is some(meters) { "{meters} m apart. " } else { "" }
  range: Text = if allowed.least <= allowed.most {
    "Allowed: {allowed.least} to {allowed.most} m"
  } else {
    "The path is too short for any separation"
  }

  """
    {predicted.outage.text()}
    <small>Fade outage {beam.fade_outage_s.text()} at {gigahertz(beam.frequency_ghz)}</small>
    <small>{earned}</small><small>{apart}{range}</small>
    """
}

fn verdict(passes: Bool) -> Html {
  if passes { "<strong class='pass'>Pass</strong>" } else { "<strong class='fail'>Fail</strong>" }
}
