// Why a terminal is told to wait. Terminals get the name, and reports give the explanation too.

pub table Reason        | explanation: Str {
  retired               | "the plan lists it as retired"
  no_update             | "the plan has no update for its model"
  up_to_date            | "it's on the new version"
  installing            | "it was told to install, and isn't back yet"
  observing             | "it's updated, and has to stay healthy for the observation period"
  awaiting_sales        | "it's updated, and has yet to make and send enough sales"
  failed                | "the update failed on it"
  halted                | "too many terminals of its model have failed"
  unknown_shop          | "its shop isn't in the plan"
  offline               | "it hasn't checked in lately"
  unhealthy             | "it's unhealthy, so its update would show nothing"
  wave_full             | "this wave is full"
  not_selling           | "it hasn't been seen to sell, so its update would show nothing"
  low_battery           | "its battery is too low"
  download_timed_out    | "its last download took too long, so others go first"
  no_download_slot      | "every download slot is taken"
  unsent_sales          | "it has unsent sales"
  outside_quiet_hours   | "the install wouldn't fit in its shop's quiet hours"
  last_working_terminal | "it's the last one working in a shop that's open or about to open"
  neighbor_not_back     | "it's the last one working, and another in its shop isn't back from an update"
}
