# Reviews
Each review describes the program at its commit. Their bugs have since been fixed, except for the first review's third. The owner decided that it, and the rest of what's here, needs no change.

## 2027-01-08, at 2c03817
I read the code and its claims, and drove the built program over pipes. I tried retiring and returning terminals, bad plans, odd ids, numbers and times, and a shop opening and shutting by the real clock. I also tried 150 kills and signals while busy, a journal cut at every byte, a journal and a folder replaced while in use, links, full and closed streams, the worker's own answers as input, and a million terminals (12 s, and 5 s to restart with half retired).

Below, the plan updates 1.0 to 2.0, with `install_time` 500ms, `offline_after` and `silence_limit` 1s, `observation` 400ms, and one wave that allows five failures. Shops are always quiet. Unless it says otherwise, the shop is closed, and a check-in is healthy, charged and on 1.0, with the plan's version downloaded and no unsent sales.

### Bugs, worst first
1. **If the state folder is replaced while the worker runs, later permissions and halts are lost with no warning.** It takes an operator's slip, but can leave an open shop with no terminal.
   - **Input:** the shop is always open, `install_time` is 15m, `offline_after` 5m and `silence_limit` 30m. `b` checks in. Run `mv state state.old; cp -r state.old state`. `a` checks in, and is told to install. End the input, and start the worker again on `state`. `a` checks in, still on 1.0, and then `b` does.
   - **Right:** `installing` and `last_working_terminal`, by rules 2 and 7. Or the first worker stops with 1 and doesn't answer `a`, as it does when only the journal is replaced.
   - **Seen:** the first worker stopped with 0 and no warning, and the second told `b` to install while `a` still held its permission. A halt was lost in the same way. After the swap, a second worker could also start on `state` while the first still ran.
2. **One more restart keeps a retired terminal from its fix.**
   - **Input:** `a` is told to install, and never comes back. Restart with `"retired":["a"]`, and wait 1.3 s. Restart again with that same plan. Then restart with no list and version 2.1. `a` checks in unhealthy on 2.0.
   - **Right:** `install`. NOTES.md says that the version that it wasn't back from installing is remembered, and that's the answer without the middle restart.
   - **Seen:** it waits with `unhealthy`.
3. **Retiring a terminal revives a permission that had ended.** This only lasts until the worker has run for `install_time`.
   - **Input:** `a` is told to install, and is silent for 2.2 s, so its permission ends and it fails. Restart with `"retired":["a"]`, and at once restart without it. `a` checks in, and then its neighbor `b`.
   - **Right:** `a` is told to install, with its second try. NOTES.md times a retired terminal's permission afresh only until it has run its course.
   - **Seen:** `a` waits with `installing`, and `b` with `neighbor_not_back`.

### For the owner to decide
I saw each of these. All but the last follow from README.md or NOTES.md, but could hurt.
- **A terminal that an update breaks after it returns gets no fix.** `a` installs 2.0, is retired, returns healthy, is observed, and then turns unhealthy. That counts as the update's failure, but under 2.1 it waits with `unhealthy`. Had it never been retired, it would be told to download.
- **If it had passed before it was retired, nobody is told that it broke.** With `max_failures` 0, it's reported as `up_to_date` while unhealthy, nothing halts, and its only neighbor is told to install. Had it never been retired, the rollout would halt.
- **Naming the fix makes failed terminals count as cover.** `a` fails as unhealthy on 2.0, and the plan moves to 2.1. After one healthy check-in from `a` on 2.0, its open shop's only other terminal is told to install. Leaving `a`'s model out of the plan does the same.
- **A count that dips can pass a terminal that sold nothing.** With `min_sales` 3, `total_sales` is 1000 before the install, 0 at the first check-in after it, and then 1000 again. It passes.
- **Bad news in an unreadable line leaves its terminal as cover.** `b` says `"healthy":false` in a line that has a Latin-1 byte, a raw tab in a text or `NaN`, or is cut short, or is over 64 KiB. Its open shop's only other terminal is then told to install.
- **A mistyped version lifts a halt.** One start with `2.O`, and then one with `2.0`, and the halted update is given out again.
- **A journal that's cut anywhere after its first line opens with no warning,** even if the cut takes a halt with it.
- **Pausing the worker can halt a sound rollout,** though its terminal's check-ins were waiting in the pipe. Without `at`, a check-in that waited past `offline_after` counts as cover.
- **`at` doesn't catch check-ins that are out of order.** One with an unsent sale, and then one from 10 s earlier with none, gets `install`.
- **Without `open_hours_only` or `min_sales`, a whole shop can update while it's shut.**
- **Three things can stall a rollout or a terminal.** Retiring the only terminal of a wave of 1 leaves its replacement with `wave_full`. So does one whose check-ins are always further apart than `offline_after`. And one that passed at its second try, and returns from repair on 1.0, is reported as "the update failed on it".
- **One huge shop is slow.** Telling all but one of a single open shop's terminals to install took 1.2 s for 10,000, 11 s for 30,000 and 210 s for 100,000, against 1 s for 100,000 in shops of four. I don't count that as a bug, since no real shop is so large.

## 2027-01-08, second review, at bf72ced
I read the code, and tried the built program where the first review hadn't. Its three bugs are still open. These held:
- State folders left by a kill of each of five earlier releases, opened with and without retirements, and 152 writes that failed at a file size limit.
- 23,920 random timetables in 598 zones, at one moment, against Python. They differed only in 13 zone names of Canada, Cuba, Morocco and Western Sahara. The five that I checked are an hour apart, and Python's zone data was the older (2025b, against 2026f). I didn't try a change of the clocks.
- Streams that are sockets, a terminal or one shared file, and a log that fills up or loses its reader and then recovers.
- Fractional and huge durations, unknown fields that are deep, repeated or look like known ones, a 512 MB line, and a million empty ones.
- Memory and open files over 260,000 batches, and 100,000 terminals with 1,000 models (3.6 s) or all holding slots (1,800 answers a second, one at a time).

The plan and check-ins below are as in the first review.

### Bugs, worst first
1. **If a backup is copied over the journal while the worker runs, later permissions and halts are lost with no warning.** Like the first review's bug 1, it takes an operator's slip. But here the folder stays, and the file is overwritten in place.
   - **Input:** the shop is always open, `install_time` is 15m, `offline_after` 5m and `silence_limit` 30m. With a new state folder, `b` checks in, and the input ends. Run `cp state/journal backup`. Start the worker, and `b` checks in. Run `cp backup state/journal`. `a` checks in, and is told to install. End the input, and start again. `a` checks in, still on 1.0, and then `b` does.
   - **Right:** `installing` and `last_working_terminal`, by rules 2 and 7, since `a` got its permission after the copy. Or the worker stops with 1 and doesn't answer `a`, as it does with `mv` in place of that `cp`.
   - **Seen:** every run stopped with 0 and no warning, and `b`, the open shop's last terminal, was told to install. A halt that came after the copy was lost too. If the journal is emptied in place instead, the worker goes on answering, and only the next start says that it's damaged.
2. **After a halt is lifted, a rollout that has its passes doesn't grow.** It's stuck until a terminal that has a place in it checks in, so for good if those are all retired.
   - **Input:** the waves are `{"size":2,"max_failures":0}` and `{"after_passed":1,"max_failures":5}`, and each terminal has its own shop. `a` and `b` are told to install. `b` checks in on 2.0, healthy and then unhealthy, which halts the rollout. Then `a` passes. Restart with the first `max_failures` at 1 and `"retired":["a"]`. `c` checks in.
   - **Right:** `install`. README.md says that a wave begins once `after_passed` terminals have passed, and that a retired terminal's pass still counts.
   - **Seen:** `wave_full`, after another restart too, under the headline `wave 1 of 2, 2 of 2 told to install, 1 passed (1 to grow), 1 failed (1 allowed)`. With nobody retired, `c` waits in the same way until `a` checks in.
3. **Reports don't show every terminal that's gone as offline.** So an update that kills terminals after their observation looks like a success.
   - **Input:** `a` installs and passes. `x` checks in with a model that isn't in the plan. Both are then silent for 3 s, and the input ends.
   - **Right:** both are `offline`. NOTES.md says that one that's gone, but isn't listed as retired, shows as offline. If these reasons are meant to come first, it's that line that's wrong.
   - **Seen:** `a` is under `up_to_date`, and `x` under `no_update`. And one that failed as silent under 2.0 is under `installing` once the plan names 2.1, long after its permission has ended.

### For the owner to decide
I saw each of these. All but the last two follow from README.md or NOTES.md, but could hurt.
- **Terminals that can never finish a download can keep every slot between them.** With 2 slots, `a` to `e` check in, always in that order, and nobody finishes. `a` and `b` take turns with `c` and `d`. `e` got `no_download_slot` 500 times out of 500, over some 30 turns, while the report said "others go first". In a shuffled order, it got its share.
- **An install that breaks a terminal without changing its version leaves it with no fix.** `a` fails as unhealthy, still on 1.0. Under 2.1 it waits with `unhealthy`, while its closed shop's only working terminal is told to install.
- **A terminal that passes and then dies holds nothing back.** With `max_failures` 0, nothing halts, and its closed shop's only other terminal is told to install.
- **After one rollout, faulty hardware can halt the next.** `a` passes on 2.0, and is later unhealthy for a reason of its own. It runs a version that it was given, so it takes a place in the first wave of 3.0, is still unhealthy afterward, and halts that.
- **A busy terminal can fail by doing as README.md says.** It ignores `install` twice, because it made a sale each time. That's a final failure, and counts toward a halt.
- **A terminal that comes back late but healthy blocks its shop.** It stays `failed`, so its only neighbor waits with `neighbor_not_back` however long it stays healthy.
- **A restart excuses bad news.** `a`'s permission ends, the worker restarts, and `a` checks in unhealthy on 2.0. It doesn't fail, and can go on to pass.
- **Reports never mention rejected lines.** A gateway whose clock is 31 s fast halts a sound rollout, and the report only says that the terminal "went silent".
- **Lowering the next wave's `after_passed` can lift a halt,** since that wave's `max_failures` then applies. NOTES.md doesn't list that way. And a way that it does list, raising `max_failures`, gets example/plan.json refused unless the first wave's `size` is raised too.
- **Nothing says that ids must be unique across shops.** If two shops each have a `till-1`, one's check-in on 1.0 fails the other as "it left the new version". Or it moves the one that's installing out of its closed shop, whose last terminal is then told to install.
- **A slow reader of the answers has two surprises.** With `2>&1` into one pipe, reports landed inside 2 of 20,000 answers. And if nobody reads, SIGTERM kills the worker after 10 s with a dump of its tasks, where README.md says that it stops with 0.
