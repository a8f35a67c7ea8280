// Lists that are sent a page at a time. A page's `next` is the `from` of the following one.
import server/http

pub type PageSize = Int where 1 <= it <= 100
pub data Paging is http.Query { from: Text = "", limit: PageSize = 50 }
