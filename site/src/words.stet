// How the page names things.

// The number that's painted on a tank.
pub fn tag(id: Int) -> Text { "T{id + 1}" }
