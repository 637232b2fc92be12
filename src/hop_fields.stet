// A hop as the fields of a form.
import error
import markup
import server/http
import ./entries { Entries, Field }
import ./name_input
import ./route { Diversity, FadeMargin, Frequency, Height, Hop, Length, Name, Outage }

pub data HopFields is http.Form {
  hop_name: Name,
  length_km: Length,
  frequency_ghz: Frequency,
  antenna_height_m: Height,
  fade_outage_s: Outage,
  second_antenna_height_m: Height?,
  fade_margin_db: FadeMargin?,
  rain_outage_s: Outage?,
}

// Fails with 400 if only one of the second antenna's fields is filled in.
pub fn HopFields.hop(self) -> Hop {
  diversity: Diversity? = match (@second_antenna_height_m, @fade_margin_db) {
    (some(antenna_height_m), some(fade_margin_db)) => Diversity { antenna_height_m, fade_margin_db }
    (none, none) => none
    (some(_), none) => fail needed_too(:fade_margin_db)
    (none, some(_)) => fail needed_too(:second_antenna_height_m)
  }

  Hop {
    name: @hop_name,
    length_km: @length_km,
    frequency_ghz: @frequency_ghz,
    antenna_height_m: @antenna_height_m,
    fade_outage_s: @fade_outage_s,
    diversity,
    rain_outage_s: @rain_outage_s,
  }
}

fn needed_too(field: Field) -> error.Error {
  mistake = error.Problem { field: field.name, reason: "is needed too, for a second antenna" }
  error.with_problems(error.bad_request("a second antenna is half filled in"), [mistake])
}

const path_fields: [Field] = [
  :hop_name,
  :length_km,
  :frequency_ghz,
  :antenna_height_m,
  :fade_outage_s,
]

const diversity_fields: [Field] = [:second_antenna_height_m, :fade_margin_db]
const rain_fields: [Field] = [:rain_outage_s]
pub const all: List<Field> = path_fields + diversity_fields + rain_fields

pub fn entries_for(hop: Hop) -> Entries {
  Entries {
    hop_name: name_input.shown(hop.name),
    length_km: hop.length_km.text(),
    frequency_ghz: hop.frequency_ghz.text(),
    antenna_height_m: hop.antenna_height_m.text(),
    fade_outage_s: hop.fade_outage_s.text(),
    second_antenna_height_m: hop.diversity?.antenna_height_m.text() else "",
    fade_margin_db: hop.diversity?.fade_margin_db.text() else "",
    rain_outage_s: hop.rain_outage_s?.text() else "",
  }
}

// The inputs for `HopFields`.
pub fn inputs(entries: Entries) -> Html {
  """
    {entries.inputs(path_fields)}
    <fieldset><legend>Space diversity (leave blank if there's none)</legend>
    {entries.inputs(diversity_fields)}
    </fieldset>
    <fieldset><legend>Rain (leave blank if you have no figure)</legend>
    <small>A fade outage must leave out rain, which goes here and earns no credit.</small>
    {entries.inputs(rain_fields)}
    </fieldset>
    """
}
