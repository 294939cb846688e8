import time { Date }

// The dates on which a piece would make sense, including both ends.
pub data DateWindow { earliest: Date, latest: Date }
  where earliest <= latest, "The latest date can't be before the earliest."

pub fn DateWindow.includes(self, date: Date) -> Bool { @earliest <= date and date <= @latest }

pub fn DateWindow.has_passed(self, today: Date) -> Bool { @latest < today }
