// Times as the stage's clock shows them, whichever time zone the computer is set to.
import time
import tzdata
import zone

fn new_zealand() -> zone.Zone {
  tzdata.load("Pacific/Auckland") else panic("the time zone database has New Zealand")
}

// Returns none for a time that the clocks skip, or that can't be saved. A time that they show twice
// is taken as the first, so that nobody is expected to stay longer than they will.
pub fn to_moment(date: time.Date, time_of_day: time.TimeOfDay) -> Moment? {
  claim if result is some(saved) { saved.ms() >= time.min_millis }

  moment = match new_zealand().to_moment(zone.LocalTime { date, time: time_of_day }) {
    :unique(only) => only
    :ambiguous(first, _) => first
    :skipped(_, _) => return none
  }

  if moment.ms() < time.min_millis { none } else { moment }
}

pub fn show(moment: Moment) -> Text { new_zealand().format("%a %-d %b %Y %H:%M", moment) }

pub fn show_date(date: time.Date) -> Text { zone.format("%a %-d %b %Y", date.start_of_day()) }

pub fn show_time(moment: Moment) -> Text { new_zealand().format("%H:%M", moment) }
