// What an organizer can choose about a race, besides its course and its weather.

import ./shortening { Tolerance }

pub data Settings {
  cycles_per_tick: u16 = 64,
  time_limit: Duration = 10m,
  penalty: Duration = 10s,   // what each one adds to a boat's time
  tolerance: Tolerance = 0,  // Above 0, a report's tracks leave fixes out.
} where time_limit >= 0s and penalty >= 0s
