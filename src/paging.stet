// What a client sends to get one page of a list.
import server/http

pub type PageSize = Int where 1 <= it <= 1000

pub const default_size = 100

// `from` is the previous page's `next`.
pub data Wanted { from: Text = "", limit: PageSize = default_size }
pub Wanted is http.Query
