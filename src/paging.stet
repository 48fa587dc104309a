// Lists are sent a page at a time. A page's `next` is the `cursor` that asks for the following one.
import json { Json }
import server/http

pub type PageSize = Int where 1 <= it <= 1_000
pub const usual_page_size = 100

pub data PageWanted { cursor: Text = "", limit: PageSize = usual_page_size }
pub PageWanted is http.Query

pub data Page<T> { items: List<T>, next: Text? }
pub Page<T: Json> is Json { writes_null = true }
