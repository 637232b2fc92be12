// A hop as the fields of a form.
import error
import markup
import server/http
import ./name_input
import ./route { Diversity, FadeMargin, Frequency, Height, Hop, Length, Name, Outage }

pub data HopFields is http.Form {
  hop_name: Name,
  length_km: Length,
  frequency_ghz: Frequency,
  antenna_height_m: Height,
  fade_outage_s: Outage,
  second_antenna_height_m: Height?,
  fade_margin_db: FadeMargin?,
}

// Fails with 400 if only one of the second antenna's fields is filled in.
pub fn HopFields.hop(self) -> Hop {
  diversity: Diversity? = match (@second_antenna_height_m, @fade_margin_db) {
    (some(antenna_height_m), some(fade_margin_db)) => Diversity { antenna_height_m, fade_margin_db }
    (none, none) => none
    else => fail error.bad_request(
      "give both the second antenna's height and the fade margin, or neither"
    )
  }

  Hop {
    name: @hop_name,
    length_km: @length_km,
    frequency_ghz: @frequency_ghz,
    antenna_height_m: @antenna_height_m,
    fade_outage_s: @fade_outage_s,
    diversity,
  }
}

// The inputs for `HopFields`, which are blank for a new hop.
pub fn inputs(hop: Hop?) -> Html {
  second = hop?.diversity
  """
    <label>Hop name <input name="hop_name" value="{name_input.shown(hop?.name else "")}" required></label>
    <label>Length (km)
    <input name="length_km" value="{hop?.length_km.text() else ""}" type="number" min="0.001" step="0.001" required></label>
    <label>Frequency (GHz)
    <input name="frequency_ghz" value="{hop?.frequency_ghz.text() else ""}" type="number" min="0.3" step="0.001" required></label>
    <label>Main receive antenna's height (m)
    <input name="antenna_height_m" value="{hop?.antenna_height_m.text() else ""}" type="number" min="0" step="0.01" required></label>
    <label>Predicted fade outage, without diversity (seconds a year)
    <input name="fade_outage_s" value="{hop?.fade_outage_s.text() else ""}" type="number" min="0" step="0.001" required></label>
    <fieldset><legend>Space diversity (leave blank if there's none)</legend>
    <label>Second receive antenna's height (m)
    <input name="second_antenna_height_m" value="{second?.antenna_height_m.text() else ""}" type="number" min="0" step="0.01"></label>
    <label>Fade margin (dB)
    <input name="fade_margin_db" value="{second?.fade_margin_db.text() else ""}" type="number" min="0" step="0.1"></label>
    </fieldset>
    """
}
