// The shop as it is now, and what the foreman can do to it.
import ../rules/opening

pub var shop = opening.shop()
