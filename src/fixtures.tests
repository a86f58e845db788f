// Helpers that the tests share.
import time { Date }

pub fn april(day: Int) -> Date { Date.of(2027, 4, day) else panic("April has that day") }
