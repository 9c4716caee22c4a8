// A list is sent in pages. A request passes the last page's `next` as `from`, and may set `limit`.
pub type PageSize = Int where 1 <= it <= 200
