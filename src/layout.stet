// What every page has in common.
import markup
import server/http { Response }
import server/page

const style: Html = embed "style.html"

// A page for someone who is signed in.
pub fn signed_in(title: Str, content: Html, status: u16 = 200) -> Response {
  sign_out: Html = "<form method='post' action='/logout'><button>Sign out</button></form>"
  page.html(status, document(title, sign_out, content))
}

// A page for anyone.
pub fn public(status: u16, title: Str, content: Html) -> Response {
  page.html(status, document(title, "", content))
}

fn document(title: Str, controls: Html, content: Html) -> Html {
  """
    <!doctype html>
    <html lang="en">
    <head>
    <meta charset="utf-8">
    <meta name="viewport" content="width=device-width, initial-scale=1">
    <title>{title}</title>
    {style}
    </head>
    <body>
    <header><a href="/">Route Availability Ledger</a>{controls}</header>
    <main><h1>{title}</h1>{content}</main>
    </body>
    </html>
    """
}
