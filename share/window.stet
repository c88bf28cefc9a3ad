// The time in which a tank has room for a full load, and hasn't yet run dry.
import time
import ./chennai

pub data Window { fits_at: Moment, empty_at: Moment }

pub fn Window.first_day(self) -> time.Date { chennai.day(@fits_at) }

pub fn Window.last_day(self) -> time.Date { chennai.day(@empty_at) }

pub fn Window.has(self, day: time.Date) -> Bool { @first_day() <= day <= @last_day() }
