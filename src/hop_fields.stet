// A hop as the fields of a form.
import error { Problem }
import markup
import server/http
import ./entries { Entries, Field }
import ./name_input
import ./route {
  can_share, Diversity, FadeMargin, fixed_total, Frequency, Height, Hop, Length, Name, Outage,
  ReturnDirection,
}

pub data HopFields is http.Form {
  hop_name: Name,
  length_km: Length,
  frequency_ghz: Frequency,
  antenna_height_m: Height,
  fade_outage_s: Outage,
  second_antenna_height_m: Height?,
  fade_margin_db: FadeMargin?,
  rain_outage_s: Outage?,
  return_frequency_ghz: Frequency?,
  return_antenna_height_m: Height?,
  return_fade_outage_s: Outage?,
  return_second_antenna_height_m: Height?,
  return_fade_margin_db: FadeMargin?,
  fixed_share_s: Outage?,
}

// Fails with 400 if a second antenna or the return direction is only partly filled in.
pub fn HopFields.hop(self) -> Hop {
  var missing = List<Problem>()
  diversity = diversity_of(
    edit missing,
    height: Figure { field: :second_antenna_height_m, value: @second_antenna_height_m },
    margin: Figure { field: :fade_margin_db, value: @fade_margin_db },
  )
  return_direction = @return_direction(edit missing)
  if not missing.is_empty() {
    fail error.with_problems(error.bad_request("the hop is only partly filled in"), missing)
  }

  Hop {
    name: @hop_name,
    length_km: @length_km,
    frequency_ghz: @frequency_ghz,
    antenna_height_m: @antenna_height_m,
    fade_outage_s: @fade_outage_s,
    diversity,
    rain_outage_s: @rain_outage_s,
    return_direction,
    fixed_share_s: @fixed_share_s,
  }
}

// Unless it's all blank, this adds each field that it still needs to `missing`.
fn HopFields.return_direction(self, edit missing: List<Problem>) -> ReturnDirection? {
  frequency = Figure { field: :return_frequency_ghz, value: @return_frequency_ghz }
  height = Figure { field: :return_antenna_height_m, value: @return_antenna_height_m }
  outage = Figure { field: :return_fade_outage_s, value: @return_fade_outage_s }
  second = Figure { field: :return_second_antenna_height_m, value: @return_second_antenna_height_m }
  margin = Figure { field: :return_fade_margin_db, value: @return_fade_margin_db }
  if frequency.is_blank()
      and height.is_blank()
      and outage.is_blank()
      and second.is_blank()
      and margin.is_blank() {
    return none
  }

  purpose: Literal = "a return direction"
  frequency.note_if_blank(edit missing, purpose)
  height.note_if_blank(edit missing, purpose)
  outage.note_if_blank(edit missing, purpose)
  diversity = diversity_of(edit missing, height: second, margin)
  ReturnDirection {
    frequency_ghz: try frequency.value,
    antenna_height_m: try height.value,
    fade_outage_s: try outage.value,
    diversity,
  }
}

// If just one of the two is blank, it's added to `missing`.
fn diversity_of(
  edit missing: List<Problem>,
  height: Figure<Height>,
  margin: Figure<FadeMargin>,
) -> Diversity? {
  if height.is_blank() and margin.is_blank() { return none }

  purpose: Literal = "a second antenna"
  height.note_if_blank(edit missing, purpose)
  margin.note_if_blank(edit missing, purpose)
  Diversity { antenna_height_m: try height.value, fade_margin_db: try margin.value }
}

// An optional number, with the field that it's entered in, so that a refusal can name that.
data Figure<T> { field: Field, value: T? }

fn Figure.is_blank(self) -> Bool { @value is none }

fn Figure.note_if_blank(self, edit missing: List<Problem>, purpose: Literal) {
  if @is_blank() {
    missing.push(Problem { field: @field.name, reason: "is needed too, for {purpose}" })
  }
}

// Fails with 400 unless the hop's fixed share fits beside those of the route's other hops.
pub fn check_share(hop: Hop, objective: Outage, others: [Hop]) {
  if can_share(objective, others + [hop]) { return }

  left = objective - fixed_total(others)
  fail Field.fixed_share_s.mistake(
    if others.any(other => other.fixed_share_s is none) {
      "must be at most {left}, or the fixed shares would add up to more than the objective"
    } else {
      "must be blank or exactly {left}, since no other hop shares the objective by length"
    }
  )
}

const path_fields: [Field] = [
  :hop_name,
  :length_km,
  :frequency_ghz,
  :antenna_height_m,
  :fade_outage_s,
]

const diversity_fields: [Field] = [:second_antenna_height_m, :fade_margin_db]
const rain_fields: [Field] = [:rain_outage_s]

const return_fields: [Field] = [
  :return_frequency_ghz,
  :return_antenna_height_m,
  :return_fade_outage_s,
]

const return_diversity_fields: [Field] = [:return_second_antenna_height_m, :return_fade_margin_db]
const share_fields: [Field] = [:fixed_share_s]

pub const all: List<Field> = path_fields
  + diversity_fields
  + rain_fields
  + return_fields
  + return_diversity_fields
  + share_fields

pub fn entries_for(hop: Hop) -> Entries {
  back = hop.return_direction
  Entries {
    hop_name: name_input.shown(hop.name),
    length_km: hop.length_km.text(),
    frequency_ghz: hop.frequency_ghz.text(),
    antenna_height_m: hop.antenna_height_m.text(),
    fade_outage_s: hop.fade_outage_s.text(),
    second_antenna_height_m: hop.diversity?.antenna_height_m.text() else "",
    fade_margin_db: hop.diversity?.fade_margin_db.text() else "",
    rain_outage_s: hop.rain_outage_s?.text() else "",
    return_frequency_ghz: back?.frequency_ghz.text() else "",
    return_antenna_height_m: back?.antenna_height_m.text() else "",
    return_fade_outage_s: back?.fade_outage_s.text() else "",
    return_second_antenna_height_m: back?.diversity?.antenna_height_m.text() else "",
    return_fade_margin_db: back?.diversity?.fade_margin_db.text() else "",
    fixed_share_s: hop.fixed_share_s?.text() else "",
  }
}

// The inputs for `HopFields`.
pub fn inputs(entries: Entries) -> Html {
  """
    {entries.inputs(path_fields)}
    <fieldset><legend>Space diversity (leave blank if there's none)</legend>
    {entries.inputs(diversity_fields)}
    </fieldset>
    <fieldset><legend>Rain (leave blank if you have no figure)</legend>
    <small>A fade outage must leave out rain, which goes here and earns no credit.</small>
    {entries.inputs(rain_fields)}
    </fieldset>
    <fieldset><legend>Return direction (leave blank if there's none)</legend>
    <small>The frequency, antennas and fade outage above are the go direction's.</small>
    {entries.inputs(return_fields)}
    <fieldset><legend>Return space diversity (leave blank if there's none)</legend>
    {entries.inputs(return_diversity_fields)}
    </fieldset>
    </fieldset>
    <fieldset><legend>Share of the objective (leave blank to share by length)</legend>
    {entries.inputs(share_fields)}
    </fieldset>
    """
}
