// What a plan would have come to over the whole history.

import ./units { Price }

pub data Outcome { total: Price, slow_days: Size, most_slow_days_in_a_cycle: Size }
