import server/http

pub type PageSize = Int where 1 <= it <= 200

// `from` is the `next` of the page before.
pub data WantedPage { from: Text = "", limit: PageSize = 50 }
pub WantedPage is http.Query
