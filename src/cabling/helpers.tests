import time { Date }

pub fn day(text: Str) -> Date { Date.read(text) else panic("that isn't a date") }
