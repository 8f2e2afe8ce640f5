# Chapel Readings Plan

Lays a three-year cycle of Sunday readings over the real calendar, for a chapel that meets only on
some Sundays.
