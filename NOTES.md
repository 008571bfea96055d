# Notes

## Rules that must always hold
1. **Unsent sales.** A terminal with unsent sales is never told to install.
2. **Cover.** An open shop's last working terminal is never taken out of service. A working terminal there is only sent to install while another is known to work, and isn't running one of the plan's updates that it was given and hasn't passed.
3. **Growth.** A rollout grows only after the required number of distinct terminals have stayed healthy for the whole observation period.
4. **Waves and halts.** No more terminals get an update than its wave allows, and once too many have failed, no more of that model do.
5. **Slots.** No more terminals download at once than there are slots.
6. **Quiet hours.** Nothing is installed outside the shop's quiet hours.
7. **Restarts.** A restart forgets no permission that was given, and forgets a model's failures only if the plan names another version for it. Nor does it give a terminal more than its two tries, or a rollout a pass that it hasn't earned.
8. **Rejected lines.** No rejected line helps a terminal to cover or to pass.
9. **Opening hours.** With `open_hours_only`, time when its shop is shut never helps a terminal to pass, and never fails one that's being observed as silent. Setting the machine's clock never makes more time count than has really passed.
10. **Sales to pass.** While a wave has `min_sales`, no terminal passes until it has made and sent that many sales within one unbroken observation on the new version.
11. **Retired terminals.** A retired terminal is never told to download or install.
12. **Retired neighbors.** A retired terminal never counts as cover for another.
13. **Changed state.** The worker gives no new permission once its state has been replaced under it.
14. **Coming back.** A terminal that breaks on an update after returning healthy on it counts against that update, if the worker gave it.
15. **Earned waves.** A rollout that isn't halted has begun every wave that its passes have earned.

## Other rules
- An install has to fit wholly in the quiet hours, which may overlap the opening hours. Downloads happen at any hour.
- A lone working terminal only updates while its shop is closed, and will stay closed for the whole install. If the shop never closes, it waits.
- Versions are only names. Any terminal that isn't on the plan's version is updated to it, even from a later one, which is how to roll back.
- The operator lifts a halt, by naming another version or raising `max_failures` in the plan. With the same version, passes from during the halt then count toward growing as soon as the worker starts. A rollout that's still halted doesn't grow, even if the next wave allows more failures.
- A pass stands if the plan's `observation` is made longer.
- A trial has no deadline. A terminal whose check-ins are further apart than `offline_after`, but within `silence_limit`, neither passes nor fails, and nor does one that's never ready for its second try, or that makes too few sales.
- In a closed shop, a terminal with no cover waits while another there is installing, or was given one of the plan's updates and hasn't passed. Retired terminals are an exception, below.
- A terminal that's being observed, or has failed, doesn't cover for another while it runs that rollout's version, whichever model it names. One that has passed, is on another version, or had the new one already, does. That includes one that got it in an earlier rollout, whose results were discarded.
- A terminal takes its place in a wave when it's told to install, and keeps it even if it fails. Downloads are allowed while the wave has room.
- A slot is for one version, and is freed once its terminal has downloaded or runs that version. If the terminal is told to download another meanwhile, the slot goes on to that one, and ends when it would have.
- A terminal that doesn't finish its download in time loses its slot, and can't have another for the plan's `download_time`, or until a restart.
- A terminal has until its permission ends to come back healthy. If it's then unhealthy, it has failed. If it's on its old version, it's told once more, and fails if that doesn't work either.
- A terminal that has passed still fails if it's later unhealthy or leaves the new version, but not if it goes silent. A failure is final for that version, unless the terminal is retired and returns, and a wave that has begun isn't taken back.
- A check-in that names another model starts the terminal's observation again, and is otherwise silence to its trial, since the id may have gone to new hardware.
- A terminal that was already on the new version counts neither as passed nor as failed.
- An unhealthy terminal isn't updated, unless it runs a version that the worker gave it, since it may need the fix.
- No unhealthy terminal is `up_to_date`, whoever updated it. Its reason is `unhealthy` instead, even during a halt, and that adds no failure.
- A terminal needs no cover, in an open shop or a closed one, once its unhealthy check-ins span at least `silence_limit`. A healthy check-in, a rejected line that names it, a gap over `offline_after` or a restart begins that span again. Every other reason to wait still applies.
- Terminals are known from their check-ins, and are only forgotten if the plan retires them.
- If a rejected line is a JSON object whose `terminal` is a known id, that terminal counts as offline until its next accepted check-in, and its observation starts again. A line that repeats `terminal` names each of them. A rejected line fails nobody, takes back no pass or permission, and is still silence.
- An `at` may also have a space for its `T`, or an offset such as `+0100` or `+01`.
- A line over 64 KiB is rejected, and names nobody. Fields that aren't known are ignored.
- While nobody reads the reports, only the latest is kept, and the worker waits 2 s at most for its last to be read.
- An outage of the gateway looks like silence, and can halt a rollout. Time when the worker itself is down doesn't count.
- After a restart, each observation and time limit starts again, and no terminal counts as working until it checks in.
- A permission keeps the length that it was given with, even if a restart brings a plan with another. If that plan has fewer slots, those in use are kept, and none is given until enough are free.
- A journal from the first release doesn't have its permissions' terms. They get the plan's lengths, and a slot is held until its time is up, unless its terminal is told to download again and finishes.
- A journal from before `earlier_versions` was saved only knows the last version that each terminal was given.
- Naming another version for a model ends its rollout and discards its results, so naming a halted version again after that starts it afresh.
- The results of a model that's left out of the plan are kept, over any number of restarts. Meanwhile only retiring a terminal changes them, and they affect no answer or report. If it returns with the same version, it resumes as after any restart.
- A plan is refused if a full wave could end with too few passes to grow and too few failures to halt.
- One worker at a time may use a state folder. It won't start if the journal there is damaged, or has fields from a later release. But if the damage runs to the very end of the file, it's taken for a write that a crash cut short, and that part is dropped.

### With `open_hours_only`
- For a terminal that's being observed, only its shop's open time counts toward `observation`, toward a gap over `offline_after`, and toward `silence_limit`. Each adds up across closings.
- A bad check-in fails it at any hour, and one that has had its time may pass at any hour. A terminal that isn't back on the new version is timed around the clock, and so is whether one is online to cover.
- The hours are those of the shop that it last named, even in a check-in that names another model. Naming another shop starts the observation again. In a shop that isn't in the plan, no time counts toward passing, and all of it counts as silence.
- The worker reads the clock every second. If the clock was set in between, so that a shop may have opened or shut, that stretch counts for the lesser of its open time by the old setting and by the new.

### Sales
- A check-in's `total_sales` may be null or left out, which leaves the last count standing. A bad one is rejected under any plan. A rejected line's count is ignored, and a restart forgets all counts.
- A wave's `min_sales` applies while that wave is current, to every terminal yet to pass, whichever wave admitted it. Counts are followed under every wave, so earlier sales in the same observation count.
- While it's above 0, a terminal with no place in the rollout waits with `not_selling` until one of its counts since the worker started has been higher than the one before, whichever model or shop it named. That reason comes after `wave_full` and before `low_battery`.
- A pass then needs a check-in whose own `total_sales`, less its `unsent_sales`, is at least `min_sales` above the starting count. That's the first count in the current observation, or the latest that was lower than the one before. Sales count at any hour.
- A terminal that had the time but not the sales at its latest check-in waits with `awaiting_sales`, and is still being observed. Reports show it as `observing` again once a rejected line names it, or a wave without `min_sales` begins.
- Passes and failures stand when `min_sales` or `open_hours_only` is added, changed or removed.

### Retired terminals
- A terminal that's in `retired` when the worker starts is forgotten, until it has been taken off the list and has checked in. Meanwhile it's in no report's list, it's nobody's neighbor, and its silence fails nothing.
- The versions that it was given are remembered, so it gets a fix like any other. Those that an earlier release forgot stay forgotten.
- While it's listed, its check-ins are answered with `retired` before any other reason, and change nothing. A bad line is still rejected.
- Its place in the wave, its tries, and its pass or failure stay with the rollout, and in the totals of a report's headline. So retiring frees no place and lifts no halt.
- A slot or a permission to install that it holds runs its course, and is timed afresh by a restart until it has. If it returns before then, that still holds.
- Retiring a terminal can revive its ended permission for one `install_time`, if it hasn't checked in since that ended. If it returns in that time, it waits with `installing`, and can keep a neighbor waiting.
- A return only counts once the terminal's model is back in the plan. If it returned healthy before then, and has broken since, it loses any pass but isn't a failure.
- One that returns has its old place, even in a full wave, but waits with `not_selling` like a new one. It can't fail, or keep a neighbor waiting, until it's told to install again or checks in healthy on the update.
- If it returns healthy on the update that it was given, it's observed from the start, even if it had failed, and doesn't cover until it passes. If it had passed, it's then like any other that passed, and can fail. But if its first check-in that names that model is unhealthy or on another version, it only loses that pass.
- A journal from the release that first retired terminals doesn't say how one returned. If it still has its pass, and has checked in on that update since it came off the list, it's taken to have returned healthy.
- If it returns on another version, it's updated with the tries that it has left. With none, it waits with `failed`, which adds no failure.
- An earlier failure still counts if it goes on to pass. No terminal counts as more than one pass and one failure.
