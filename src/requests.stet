// What several routes read from a request.
import error
import json
import server/http

// For a whole row with every column full, or a new table whose columns all have every choice.
pub const large_body = http.Options { max_body: 8 << 20, cpu: 1s }

pub type PageSize = Int where 1 <= it <= 200

// `from` is the previous page's `next`.
pub data Wanted is http.Query { from: Text = "", limit: PageSize = 50 }

// The layout to show something in. It's the current one unless the client asks for another.
pub data InLayout is http.Query { layout: Int? = none }

// A row's value, which is "" for null. `field` names it if it's refused.
pub fn text_of(field: Str, value: json.Tree) -> Text {
  match value {
    :null => ""
    :text(text) => text
    :number(number) => number.source
    :bool(_) | :list(_) | :object(_) => {
      fail error.with_field(error.bad_request("must be a text, a number or null"), field)
    }
  }
}
