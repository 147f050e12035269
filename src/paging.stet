// What the routes that list rows have in common.
import json { Json }
import server/http

type PageSize = Int where 1 <= it <= 1_000

// `cursor` is the `next` of the page before.
pub data Wanted is http.Query { cursor: Text = "", limit: PageSize = 100 }

pub data Listing<T> { items: List<T>, next: Text? }
pub Listing<T: Json> is Json { writes_null = true }
