// Why a terminal is told to wait. It gets the case's name, and report.stet explains each one.

pub type Reason =
  | retired
  | no_update
  | failed
  | installing
  | observing
  | awaiting_sales
  | up_to_date
  | halted
  | unknown_shop
  | unhealthy
  | wave_full
  | not_selling
  | low_battery
  | download_timed_out
  | no_download_slot
  | unsent_sales
  | outside_quiet_hours
  | last_working_terminal
  | neighbor_not_back
