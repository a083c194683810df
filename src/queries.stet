// What a client asks for in a query string.
import server/http

pub type PageSize = Int where 1 <= it <= 200

// `from` is the previous page's `next`.
pub data Wanted is http.Query { from: Text = "", limit: PageSize = 50 }

// The layout to show something in. It's the current one unless the client asks for another.
pub data InLayout is http.Query { layout: Int? = none }
