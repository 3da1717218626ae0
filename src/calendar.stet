// The clerk's date, which deadlines and opening dates are compared with.
import system
import time
import zone

// Returns the date in the machine's own zone.
pub fn today() -> time.Date {
  claim if succeeds {
    last system.time_zone returned setting
      and last Clock.now returned now
      and zone.local(setting) returns here
      and result == here.to_local(now).date
  }

  zone.local(system.time_zone()).to_local(Clock.now()).date
}
