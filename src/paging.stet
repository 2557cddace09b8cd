// A list that keeps growing is sent a page at a time. Its reply's `next` is the following page's
// `cursor`, or null after the last page.

pub type PageSize = Int where 1 <= it <= 200

pub const usual_size: PageSize = 50
