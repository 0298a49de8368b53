// Dates for tests. This isn't a .tests file, so that test/large.stet can import it too.

import time { Date }

// Records that cover this day cover any history.
pub const all_time = Date { year: 9999, month: 12, day: 31 }

pub fn date(text: Str) -> Date { Date.parse(text) else panic("not a date: {text}") }
