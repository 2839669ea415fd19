// What an organizer can choose about a race, besides its course and its weather.

import ./shortening { Tolerance }

pub data Settings {
  cycles_per_tick: u16 = 64,
  time_limit: Duration = 10m,
  penalty: Duration = 10s,   // what each one adds to a boat's time
  tolerance: Tolerance = 0,  // Above 0, a report's tracks leave fixes out.
} where time_limit >= 0s and penalty >= 0s

// The settings that a race is sailed by, which are all but the tolerance. Code that's given only
// these can't depend on the tolerance, and that's how it's proved to change no result.
pub data SailingSettings { cycles_per_tick: u16, time_limit: Duration, penalty: Duration }
  where time_limit >= 0s and penalty >= 0s

pub fn SailingSettings.new(settings: Settings) -> SailingSettings {
  Settings { cycles_per_tick, time_limit, penalty, .. } = settings
  SailingSettings { cycles_per_tick, time_limit, penalty }
}
