// What the routes that reply in pages share.

pub type PageSize = Int where 1 <= it <= 200
