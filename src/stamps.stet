// Tells a form that's sent again, as by a double click, from any other. A route is saved with the
// stamp of the form that made its latest revision.
import json
import sha256
import uuid { Uuid }
import server/http { Request }
import ./entries { Entries, Field }

// A form gets a new id each time that it's opened, and sends that in its address.
pub type FormId = Uuid

pub fn new_form_id() -> FormId { uuid.v4(Random.bytes(16)) }

pub data Opened is http.Query { form: FormId? }

// A form that's sent with no id counts as newly opened.
pub fn Opened.form_id(self) -> FormId { @form else new_form_id() }

pub type Stamp = [u8; 32]

// Two requests have the same stamp if they send the same entries from the same opened form.
pub fn stamp_of(request: Request, form_id: FormId, entries: Entries) -> Stamp {
  texts = Field.all.map(field => Text(entries.text_in(field)))
  sha256.sha256("{form_id} {request.target()} {json.encode(texts)}")
}
