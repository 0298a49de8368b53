// This isn't in helpers.tests, since test/large.stet is a program, and can't import that.

import time { Date }

// Records that cover this day cover any history.
pub const all_time = Date { year: 9999, month: 12, day: 31 }
