# Reviews

## 2027-01-08, at 2c03817
I read the code and its claims, and drove the built program over pipes. I tried retiring and returning terminals, bad plans, odd ids, numbers and times, and a shop opening and shutting by the real clock. I also tried 150 kills and signals while busy, a journal cut at every byte, a journal and a folder replaced while in use, links, full and closed streams, the worker's own answers as input, and a million terminals (12 s, and 5 s to restart with half retired).

Below, the plan updates 1.0 to 2.0, with `install_time` 500ms, `offline_after` and `silence_limit` 1s, `observation` 400ms, and one wave that allows five failures. Shops are always quiet. Unless it says otherwise, the shop is closed, and a check-in is healthy, charged and on 1.0, with the plan's version downloaded and no unsent sales.

### Bugs, worst first
1. **If the state folder is replaced while the worker runs, later permissions and halts are lost with no warning.** It takes an operator's slip, but can leave an open shop with no terminal.
   - **Input:** the shop is always open, `install_time` is 15m, `offline_after` 5m and `silence_limit` 30m. `b` checks in. Run `mv state state.old; cp -r state.old state`. `a` checks in, and is told to install. End the input, and start the worker again on `state`. `a` checks in, still on 1.0, and then `b` does.
   - **Right:** `installing` and `last_working_terminal`, by rules 2 and 7. Or the first worker stops with 1 and doesn't answer `a`, as it does when only the journal is replaced.
   - **Seen:** the first worker stopped with 0 and no warning, and the second told `b` to install while `a` still held its permission. A halt was lost in the same way. After the swap, a second worker could also start on `state` while the first still ran.
2. **One more restart keeps a retired terminal from its fix.**
   - **Input:** `a` is told to install, and never comes back. Restart with `"retired":["a"]`, and wait 1.3 s. Restart again with that same plan. Then restart with no list and version 2.1. `a` checks in unhealthy on 2.0.
   - **Right:** `install`. NOTES.md says that the version that it wasn't back from installing is remembered, and that's the answer without the middle restart.
   - **Seen:** it waits with `unhealthy`.
3. **Retiring a terminal revives a permission that had ended.** This only lasts until the worker has run for `install_time`.
   - **Input:** `a` is told to install, and is silent for 2.2 s, so its permission ends and it fails. Restart with `"retired":["a"]`, and at once restart without it. `a` checks in, and then its neighbor `b`.
   - **Right:** `a` is told to install, with its second try. NOTES.md times a retired terminal's permission afresh only until it has run its course.
   - **Seen:** `a` waits with `installing`, and `b` with `neighbor_not_back`.

### For the owner to decide
I saw each of these. All but the last follow from README.md or NOTES.md, but could hurt.
- **A terminal that an update breaks after it returns gets no fix.** `a` installs 2.0, is retired, returns healthy, is observed, and then turns unhealthy. That counts as the update's failure, but under 2.1 it waits with `unhealthy`. Had it never been retired, it would be told to download.
- **If it had passed before it was retired, nobody is told that it broke.** With `max_failures` 0, it's reported as `up_to_date` while unhealthy, nothing halts, and its only neighbor is told to install. Had it never been retired, the rollout would halt.
- **Naming the fix makes failed terminals count as cover.** `a` fails as unhealthy on 2.0, and the plan moves to 2.1. After one healthy check-in from `a` on 2.0, its open shop's only other terminal is told to install. Leaving `a`'s model out of the plan does the same.
- **A count that dips can pass a terminal that sold nothing.** With `min_sales` 3, `total_sales` is 1000 before the install, 0 at the first check-in after it, and then 1000 again. It passes.
- **Bad news in an unreadable line leaves its terminal as cover.** `b` says `"healthy":false` in a line that has a Latin-1 byte, a raw tab in a text or `NaN`, or is cut short, or is over 64 KiB. Its open shop's only other terminal is then told to install.
- **A mistyped version lifts a halt.** One start with `2.O`, and then one with `2.0`, and the halted update is given out again.
- **A journal that's cut anywhere after its first line opens with no warning,** even if the cut takes a halt with it.
- **Pausing the worker can halt a sound rollout,** though its terminal's check-ins were waiting in the pipe. Without `at`, a check-in that waited past `offline_after` counts as cover.
- **`at` doesn't catch check-ins that are out of order.** One with an unsent sale, and then one from 10 s earlier with none, gets `install`.
- **Without `open_hours_only` or `min_sales`, a whole shop can update while it's shut.**
- **Three things can stall a rollout or a terminal.** Retiring the only terminal of a wave of 1 leaves its replacement with `wave_full`. So does one whose check-ins are always further apart than `offline_after`. And one that passed at its second try, and returns from repair on 1.0, is reported as "the update failed on it".
- **One huge shop is slow.** Telling all but one of a single open shop's terminals to install took 1.2 s for 10,000, 11 s for 30,000 and 210 s for 100,000, against 1 s for 100,000 in shops of four. I don't count that as a bug, since no real shop is so large.
