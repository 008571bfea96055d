# Notes

## Rules that must always hold
1. **Unsent sales.** A terminal with unsent sales is never told to install.
2. **Cover.** An open shop's last working terminal is never taken out of service. A working terminal there is only sent to install while another is known to work, and isn't running one of the plan's updates that it was given and hasn't passed.
3. **Growth.** A rollout grows only after the required number of distinct terminals have stayed healthy for the whole observation period.
4. **Waves and halts.** No more terminals get an update than its wave allows, and once too many have failed, no more of that model do.
5. **Slots.** No more terminals download at once than there are slots.
6. **Quiet hours.** Nothing is installed outside the shop's quiet hours.
7. **Restarts.** A restart forgets no permission that was given, and forgets a model's failures only if the plan names another version for it. Nor does it give a terminal more than its two tries, or a rollout a pass that it hasn't earned.
8. **Rejected lines.** No rejected line helps a terminal to cover or to pass.
9. **Opening hours.** With `open_hours_only`, time when its shop is shut never helps a terminal to pass, and never fails one that's being observed as silent. Setting the machine's clock never makes more time count than has really passed.
10. **Sales to pass.** While a wave has `min_sales`, no terminal passes until it has made and sent that many sales within one unbroken observation on the new version.
11. **Retired terminals.** A retired terminal is never told to download or install.
12. **Retired neighbors.** A retired terminal never counts as cover for another.
13. **Changed state.** The worker gives no new permission once its state has been replaced under it.
14. **Coming back.** A terminal that breaks on an update after returning healthy on it counts against that update, if the worker gave it.
15. **Earned waves.** A rollout that isn't halted has begun every wave that its passes have earned.

## Other rules
These are the ones that neither SPEC.md nor README.md gives.

### Permissions
- Quiet hours may overlap the opening hours. Downloads happen at any hour.
- A lone working terminal in a shop that never closes is never updated.
- A terminal takes its place in a wave when it's told to install, and keeps it even if it fails. Downloads are allowed while the wave has room.
- If a terminal that holds a slot is told to download another version, the slot goes on to that one, and ends when it would have.
- `download_timed_out` lasts for the plan's `download_time`, or until a restart.
- A gap over `offline_after`, or a restart, breaks the run of unhealthy check-ins that lets a terminal install without cover. Every other reason to wait still applies to it.

### Passes and failures
- A terminal that's unhealthy or on its old version, and isn't back yet, has until its permission ends.
- A failure takes back the terminal's pass, but not a wave that has begun. It's final for that version, unless the terminal is retired and returns.
- A terminal that was already on the new version, even from a rollout whose results were discarded, counts neither as passed nor as failed, and can cover.
- A check-in that names another model starts the terminal's observation again, and is otherwise silence to its trial, since the id may have gone to new hardware. It doesn't let a terminal cover on an update that it hasn't passed.
- Passes and failures stand when `observation`, `min_sales` or `open_hours_only` is changed.

### Lines and reports
- A rejected line names a terminal if it's a JSON object whose `terminal` is a known id. A line that repeats `terminal` names each of them.
- Fields that aren't known are ignored. A bad `total_sales` is rejected under any plan.
- An `at` may also have a space for its `T`, or an offset such as `+0100` or `+01`.
- While nobody reads the reports, only the latest is kept, and the worker waits 2 s at most for its last to be read.

### Restarts and the journal
- A restart gives a silent terminal the whole of `silence_limit` again.
- A permission keeps the length that it was given with, even if a restart brings a plan with another. If that plan has fewer slots, those in use are kept, and none is given until enough are free.
- One worker at a time may use a state folder. It won't start if the journal there is damaged, or has fields from a later release. But if the damage is after the first line and runs to the very end of the file, it's taken for a write that a crash cut short, and that part is dropped.
- A journal from the first release doesn't have its permissions' terms. They get the plan's lengths, and a slot is held until its time is up, unless its terminal is told to download again and finishes.
- A given version that an earlier release didn't keep stays unknown. The first releases kept only each terminal's last, and one forgot those of the terminals that it retired.
- A journal from the release that first retired terminals doesn't say how one returned. If it still has its pass, and has checked in on that update since it came off the list, it's taken to have returned healthy.

### With `open_hours_only`
- Open time adds up across closings, and a terminal that has had its time may pass at any hour.
- A terminal that isn't back on the new version is timed around the clock, and so is whether one is online to cover.
- A check-in that names another model still says which shop's hours apply.
- The worker reads the clock every second. If the clock was set in between, so that a shop may have opened or shut, that stretch counts for the lesser of its open time by the old setting and by the new.

### Sales
- A check-in without `total_sales`, or a rejected line, leaves the last count standing.
- The current wave's `min_sales` applies to every terminal yet to pass, whichever wave admitted it. Sales in the same observation count at any hour, and under any wave.
- `not_selling` is only for a terminal that has no place in the rollout, or has returned from retirement. It ends once one of its counts since the worker started is higher than the one before, whichever model or shop it named.
- Reports show a terminal that was `awaiting_sales` as `observing` again once a rejected line names it, or a wave without `min_sales` begins.

### Retired terminals
- Terminals are known from their check-ins, and are only forgotten if the plan retires them.
- A retired terminal's slot or permission to install runs its course, even if it returns, and each restart times it afresh until it has.
- Retiring a terminal can revive its ended permission for one `install_time`, if it hasn't checked in since that ended. If it returns in that time, it can wait with `installing`, and keep a neighbor waiting.
- One that returns has its old place, even in a full wave.
- If it had passed, and its first check-in that names that model is unhealthy or on another version, it only loses that pass.
- A return only counts once the terminal's model is back in the plan. If it returned healthy before then, and has broken since, it loses any pass but isn't a failure.
- Returning with no tries left adds no failure, and an earlier failure still counts if the terminal goes on to pass. No terminal counts as more than one pass and one failure.
