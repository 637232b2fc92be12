// What a form's inputs hold. It's kept as text, so that a refused form can show it as it was typed.
import error { Problem }
import markup
import server/http

type Kind =
  | name(of: Literal)
  | number(least: Literal, step: Literal)
  | optional_number(least: Literal, step: Literal)
  | checkbox

// Every input of the forms for routes and hops, by the name that it's sent under.
pub table Field                  | label: Str                                         | kind: Kind {
  route_name                     | "Route name"                                       | :name("route")
  objective_s                    | "Outage objective (seconds a year)"                | :number("0", "0.001")
  two_way                        | "Two-way objective (for both directions together)" | :checkbox
  hop_name                       | "Hop name"                                         | :name("hop")
  length_km                      | "Length (km)"                                      | :number("0.001", "0.001")
  frequency_ghz                  | "Frequency (GHz)"                                  | :number("0.3", "0.001")
  antenna_height_m               | "Main receive antenna's height (m)"                | :number("0", "0.01")
  fade_outage_s                  | "Predicted fade outage, without diversity (seconds a year)" | :number("0", "0.001")
  second_antenna_height_m        | "Second receive antenna's height (m)"              | :optional_number("0", "0.01")
  fade_margin_db                 | "Fade margin (dB)"                                 | :optional_number("0", "0.1")
  rain_outage_s                  | "Rain outage (seconds a year)"                     | :optional_number("0", "0.001")
  return_frequency_ghz           | "Return frequency (GHz)"                           | :optional_number("0.3", "0.001")
  return_antenna_height_m        | "Return main receive antenna's height (m)"         | :optional_number("0", "0.01")
  return_fade_outage_s           | "Return fade outage, without diversity (seconds a year)" | :optional_number("0", "0.001")
  return_second_antenna_height_m | "Return second receive antenna's height (m)"       | :optional_number("0", "0.01")
  return_fade_margin_db          | "Return fade margin (dB)"                          | :optional_number("0", "0.1")
  fixed_share_s                  | "Fixed share (seconds a year)"                     | :optional_number("0", "0.001")
}

// The refusal of a form for a mistake in one field. `reason` follows the field's label.
pub fn Field.mistake(self, reason: error.Sentence) -> error.Error {
  problem = Problem { field: @name, reason }
  error.with_problems(error.bad_request("the form has a mistake"), [problem])
}

pub data Entries is http.Form {
  route_name: Text = "",
  objective_s: Text = "",
  two_way: Bool = false,
  hop_name: Text = "",
  length_km: Text = "",
  frequency_ghz: Text = "",
  antenna_height_m: Text = "",
  fade_outage_s: Text = "",
  second_antenna_height_m: Text = "",
  fade_margin_db: Text = "",
  rain_outage_s: Text = "",
  return_frequency_ghz: Text = "",
  return_antenna_height_m: Text = "",
  return_fade_outage_s: Text = "",
  return_second_antenna_height_m: Text = "",
  return_fade_margin_db: Text = "",
  fixed_share_s: Text = "",
}

// What one input holds.
type Entry = typed(Str) | ticked(Bool)

fn Entries.entry(self, field: Field) -> Entry {
  match field {
    :route_name => :typed(@route_name)
    :objective_s => :typed(@objective_s)
    :two_way => :ticked(@two_way)
    :hop_name => :typed(@hop_name)
    :length_km => :typed(@length_km)
    :frequency_ghz => :typed(@frequency_ghz)
    :antenna_height_m => :typed(@antenna_height_m)
    :fade_outage_s => :typed(@fade_outage_s)
    :second_antenna_height_m => :typed(@second_antenna_height_m)
    :fade_margin_db => :typed(@fade_margin_db)
    :rain_outage_s => :typed(@rain_outage_s)
    :return_frequency_ghz => :typed(@return_frequency_ghz)
    :return_antenna_height_m => :typed(@return_antenna_height_m)
    :return_fade_outage_s => :typed(@return_fade_outage_s)
    :return_second_antenna_height_m => :typed(@return_second_antenna_height_m)
    :return_fade_margin_db => :typed(@return_fade_margin_db)
    :fixed_share_s => :typed(@fixed_share_s)
  }
}

// An entry in words. Saved stamps were made from these, so a checkbox's have to stay as they are.
pub fn Entries.text_in(self, field: Field) -> Str {
  match @entry(field) {
    :typed(text) => text
    :ticked(true) => "Yes"
    :ticked(false) => "No"
  }
}

pub fn Entries.inputs(self, fields: [Field]) -> List<Html> { fields.map(field => @input(field)) }

fn Entries.input(self, field: Field) -> Html {
  text = @text_in(field)
  input: Html = match field.kind {
    :name(_) => """
      <input name="{field.name}" value="{text}" required>
      """
    :number(least, step) | :optional_number(least, step) => """
      <input name="{field.name}" value="{text}" type="number" min="{least}" step="{step}" required={field.kind is :number(_, _)}>
      """
    :checkbox => """
      <input name="{field.name}" value="true" type="checkbox" checked={@entry(field) is :ticked(true)}>
      """
  }

  "<label>{field.label} {input}</label>"
}

// The entries as plain text, which can be copied but not sent.
pub fn Entries.listing(self, fields: [Field]) -> Html {
  var rows = List<Html>()
  for field in fields {
    rows.push("<tr><th scope='row'>{field.label}</th><td>{@text_in(field)}</td></tr>")
  }

  "<table class='entries'>{rows}</table>"
}

// A sentence about a mistake in these entries, which names the field by its label.
pub fn Entries.explain(self, mistake: Problem) -> Text {
  field = Field.from_name(mistake.field) else panic("each of a form's fields is in the table")
  text = @text_in(field)
  match field.kind {
    :name(of) if text.is_blank() =>
      "{field.label} is needed: the {of} needs a name that's more than spaces."
    :number(_, _) if text.is_empty() => "{field.label} is needed."
    else => "{field.label} {mistake.reason}."
  }
}
