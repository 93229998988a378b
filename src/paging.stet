// How a client asks for a page of a list, and what it's sent.
import json { Json }
import server/http

pub type PageSize = Int where 1 <= it <= 200

// `from` is the previous page's `next`.
pub data Paging is http.Query { from: Text = "", limit: PageSize = 50 }

pub data PageReply<T> { items: List<T>, next: Text? }
pub PageReply<T: Json> is Json { writes_null = true }
