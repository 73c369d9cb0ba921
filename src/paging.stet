// Lists are sent a page at a time. A page's `next` is the `from` of the page after it.
import json { Json }
import server/http

pub type PageSize = Int where 1 <= it <= 500

pub data Wanted { from: Text = "", limit: PageSize = 100 }
pub Wanted is http.Query

pub data Page<Item> { items: List<Item>, next: Text? }
pub Page<Item: Json> is Json { writes_null = true }
