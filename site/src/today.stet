import locale
import time

// The date where the coordinator is.
pub fn current_date() -> time.Date { locale.local_date(Clock.now()) else time.date(Clock.now()) }
