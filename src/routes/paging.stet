// How a list is sent: `?limit=50` asks for a page, and `?from=` takes the last page's `next`.
import json { Json }
import server/http

pub type PageSize = Int where 1 <= it <= 200

pub data Wanted is http.Query { from: Text = "", limit: PageSize = 50 }

pub data Listing<T> { items: List<T>, next: Text? }
pub Listing<T: Json> is Json { writes_null = true }
