// Helpers that read a page and fill in its forms, as an engineer with a browser would.
import html
import server/scenarios { Reply, TestClient }
import ./route { Hop }

// ## Reading a page

// The text between each tag and the next.
fn pieces_in(markup_text: Str) -> List<Text> {
  html.tokens(markup_text).filter_map(token => if token is :text(piece) { piece } else { none })
}

// The text, with its tags left out.
pub fn plain_text(markup_text: Str) -> Text { pieces_in(markup_text).join("") }

// The text between each tag and the next, without the blanks.
pub fn texts_in(markup_text: Str) -> List<Text> {
  pieces_in(markup_text).map(piece => Text(piece.trim())).filter(piece => piece != "")
}

// The text at the start of each element of this name.
pub fn texts_of(page: Reply, element: Str) -> List<Text> {
  elements_on(page, element).map(((_, text)) => text)
}

// The address and the words of each of a page's links.
pub fn links_on(page: Reply) -> List<(Text, Text)> {
  elements_on(page, "a").map(((tag, words)) => {
    expect words != ""
    (attribute(tag, "href"), words)
  })
}

pub fn link_to(page: Reply, words: Str) -> Text {
  links_on(page).first_where(link => link.1 == words)?.0 else panic("the page has that link")
}

// Each element of this name, with the text at its start.
fn elements_on(page: Reply, element: Str) -> List<(html.Tag, Text)> {
  tokens = html.tokens(page.body)
  var found = List<(html.Tag, Text)>()
  for at, token in tokens {
    if token is :start(tag) and tag.name == element {
      found.push((tag, if tokens[at + 1] is :text(words) { words } else { "" }))
    }
  }

  found
}

fn attribute(tag: html.Tag, name: Str) -> Text {
  tag.get(name) else panic("the tag has that attribute")
}

// ## Filling in a form

// Inputs' names, and what's typed in each. If one is there twice, the first counts. A checkbox is
// ticked by "Yes", and cleared by "No".
pub type Typed = List<(Text, Text)>

// Opens a form by its page's address under a route's. "" is "New route".
pub fn open_form(client: TestClient, id: Str, form: Str) -> Reply {
  client.get(if form == "" { "/routes/new" } else { "/routes/{id}/{form}" })
}

// What a browser sends for each of a page's forms once this is typed in: its address and body.
pub fn forms_on(page: Reply, typed: Typed = []) -> List<(Text, Text)> {
  content = page.body.cut_text("<main>").1 else panic("a page has a main part")
  forms = content.split_text("</form>").filter(part => part.contains("<form"))
  forms.map(form => filled_in(form, typed))
}

pub fn first_form(page: Reply, typed: Typed = []) -> (Text, Text) { forms_on(page, typed)[0] }

// Fills in a page's first form, and sends it.
pub fn submit(client: TestClient, page: Reply, typed: Typed = []) -> Reply {
  (address, body) = first_form(page, typed)
  client.post(address, body, :form)
}

// For each of a page's second steps, which stay hidden until a first press opens them: its markup,
// and the address of its form.
pub fn second_steps_on(page: Reply) -> List<(Text, Text)> {
  page.body.split_text("<details>").list()[1..].map(part => {
    hidden = part.cut_text("</details>").0.cut_text("</summary>").1 else panic("it has a summary")
    (Text(hidden), filled_in(hidden, []).0)
  })
}

fn filled_in(form: Str, typed: Typed) -> (Text, Text) {
  var address = "", sent: Typed = []
  for token in html.tokens(form) {
    :start(tag) = token else continue
    if tag.name == "form" { address = attribute(tag, "action") }
    if tag.name != "input" { continue }

    // By the HTML standard, an input drops line breaks, and has U+FFFD in place of a NUL.
    drawn = attribute(tag, "value").replace("\r", "").replace("\n", "").replace("\0", "\u{FFFD}")
    name = attribute(tag, "name")
    entry = typed.first_where(pair => pair.0 == name)?.1
    if tag.get("type") != "checkbox" {
      sent.push((name, entry else drawn))
    } else if entry == "Yes" or (entry is none and tag.get("checked") is not none) {
      sent.push((name, drawn))
    }
  }

  (address, body_of(sent))
}

// The body of a form that has just these inputs.
pub fn body_of(typed: Typed) -> Text {
  typed.map(((name, text)) => "{name}={text.percent_encode()}").join("&")
}

// What an engineer types to enter this hop. Don't share code with hop_fields.stet, which it checks.
pub fn typed_for(hop: Hop) -> Typed {
  back = hop.return_direction
  [
    ("hop_name", hop.name),
    ("length_km", hop.length_km.text()),
    ("frequency_ghz", hop.frequency_ghz.text()),
    ("antenna_height_m", hop.antenna_height_m.text()),
    ("fade_outage_s", hop.fade_outage_s.text()),
    ("second_antenna_height_m", hop.diversity?.antenna_height_m.text() else ""),
    ("fade_margin_db", hop.diversity?.fade_margin_db.text() else ""),
    ("rain_outage_s", hop.rain_outage_s?.text() else ""),
    ("return_frequency_ghz", back?.frequency_ghz.text() else ""),
    ("return_antenna_height_m", back?.antenna_height_m.text() else ""),
    ("return_fade_outage_s", back?.fade_outage_s.text() else ""),
    ("return_second_antenna_height_m", back?.diversity?.antenna_height_m.text() else ""),
    ("return_fade_margin_db", back?.diversity?.fade_margin_db.text() else ""),
    ("fixed_share_s", hop.fixed_share_s?.text() else ""),
  ]
}
