# update-gate

update-gate rolls a software update out to a fleet of payment terminals without stopping any shop from selling. Terminals check in all the time, and the worker answers each check-in with permission to download the update, permission to install it, or a reason to wait.

Each model's rollout goes in *waves*. An updated terminal *passes* once it has stayed healthy for an observation period, and enough passes begin a larger wave. A terminal *fails* if it breaks or goes silent instead, and too many failures *halt* that model. In an open shop, a working terminal only installs while another can *cover* for it, by taking the payments.

## Running it
Build the worker, and run it on the example. It remembers what it has allowed, so the second line clears away any earlier run.

    stet build
    rm -rf tmp/example-state
    tmp/main example/plan.json tmp/example-state < example/check-ins.jsonl

It answers the five check-ins, and then prints a report. Only the times will differ from these.

    {"terminal":"till-1","action":"download","version":"2.0","until":"2027-01-07T23:30:00.272303Z"}
    {"terminal":"till-1","action":"wait","reason":"last_working_terminal"}
    {"terminal":"till-2","action":"wait","reason":"unsent_sales"}
    {"terminal":"till-1","action":"install","version":"2.0","until":"2027-01-07T23:15:00.272303Z"}
    {"terminal":"counter","action":"wait","reason":"low_battery"}
    Progress at 2027-01-07T23:00:00.272303Z, with 0 of 2 download slots in use
    P400 to 2.0: wave 1 of 3, 1 of 3 told to install, 0 passed (2 to grow), 0 failed (1 allowed)
      1 installing: it was told to install, and isn't back yet (till-1)
      1 unsent_sales: it has unsent sales (till-2)
      1 low_battery: its battery is too low (counter)

The full command is `update-gate PLAN STATE [--report-every DURATION]`. It reads check-ins from standard input, answers on standard output, reports on standard error, and keeps its progress in the folder STATE. It stops with 0 at the end of its input, SIGTERM or Ctrl-C. It stops with 1 if it can't read, save or answer, or if its state is changed under it, and with 2 if it can't start. Read [Limits](#limits) before you use it on a real fleet.

## Check-ins and answers
Each is one line of JSON. Every line gets one answer, in order.

    {"terminal":"till-1","model":"P400","shop":"airport","version":"1.0","battery":90,"unsent_sales":0,"healthy":true,"downloaded":"2.0"}

`healthy` says whether the terminal could take a payment. Only these three fields may be null or left out:
- `downloaded` is the version that the terminal has ready to install.
- `total_sales` is its running count of sales made, sent or not.
- `at` is when your gateway received the check-in, in RFC 3339 with `Z` or an offset.

An answer's `action` is `download`, `install`, `wait` or `reject`. A permission to download or install ends at `until`, which is in UTC and has a fraction of a second.

A line is rejected if it isn't a valid check-in, or if its `at` is over 30 seconds from the worker's clock when it comes to be answered. A terminal that the line names then counts as offline until its next accepted check-in.

    {"action":"reject","error":"\"battery\": must be 0 to 100"}

### Reasons to wait
A terminal is given the first of these that applies.

| Reason | Meaning |
|-|-|
| `retired` | The plan lists it as retired. |
| `no_update` | The plan has no update for its model. |
| `failed` | The update failed on it. |
| `installing` | It was told to install, and isn't back yet. |
| `observing` | It's updated, and has yet to stay healthy for the observation period. |
| `awaiting_sales` | It has stayed healthy for that long, but has yet to make and send `min_sales` sales. |
| `up_to_date` | It's on the new version. If it's unhealthy on that version, it's told `unhealthy` instead. |
| `halted` | Too many terminals of its model have failed. |
| `unknown_shop` | Its shop isn't in the plan. |
| `unhealthy` | It's unhealthy, so its update would show nothing. One that runs a version that the worker gave it isn't held back, since it may need the fix. |
| `wave_full` | The current wave has no room for it. |
| `not_selling` | The current wave has `min_sales`, and it hasn't been seen to sell. |
| `low_battery` | Its battery is below `min_battery`. |
| `download_timed_out` | It needs to download, but its last download took too long, so others go first. |
| `no_download_slot` | It needs to download, and every slot is taken. |
| `unsent_sales` | It has downloaded the update, but has unsent sales. |
| `outside_quiet_hours` | The install wouldn't fit in its shop's quiet hours. |
| `last_working_terminal` | It has no cover, and its shop is open or would open during the install. |
| `neighbor_not_back` | It has no cover, and another terminal in its closed shop is installing or hasn't passed its update. |

## The plan
The plan is a JSON file, such as example/plan.json. It's read at the start, so restart the worker to change it.

| Field | Meaning |
|-|-|
| `download_slots` | How many terminals may download at once, over all models |
| `download_time`, `install_time` | How long each permission lasts, such as `"15m"` |
| `min_battery` | The percentage needed to download, to install, or to cover for a terminal that does |
| `offline_after` | After this long without a check-in, a terminal isn't counted as working, and its observation starts again |
| `silence_limit` | A terminal that was told to install, and hasn't yet passed, fails if it's silent for longer than this. One that has been unhealthy for this long needs no cover to install |
| `observation` | How long an updated terminal has to stay healthy to pass |
| `shops` | Each shop's time `zone`, its `open` hours, and the `quiet` hours in which it may install. Hours look like `"22:00-05:00"`, `"mon-sat 07:00-18:00"` or `"00:00-24:00"` |
| `models` | Each model's new `version`, its `waves` and, if you like, `open_hours_only` |
| `retired` | The ids of terminals to forget, if there are any |

A wave begins once `after_passed` terminals have passed. It lets `size` terminals install, or all of them if that's left out, and halts at one failure more than `max_failures`. All three count from the start of the rollout.

To lift a halt, raise `max_failures` or name another version, and restart the worker. Naming another version discards the model's results and starts from the first wave. Versions are only names, so that's also how to roll back. If you leave a model out of the plan, its results are kept until it's back.

### Judging an update by a day's trading
By default, a terminal can pass while its shop is shut. So a whole fleet can update in one night, and an update that breaks at the first sale takes every shop. And shops that switch off overnight halt a sound update as silent. Two settings prevent that, apart or together:

    {
      "download_slots": 2, "download_time": "30m", "install_time": "15m", "min_battery": 40,
      "offline_after": "5m", "silence_limit": "30m", "observation": "2h",
      "shops": {
        "bakery": { "zone": "Europe/London", "open": ["08:00-18:00"], "quiet": ["19:00-06:00"] }
      },
      "models": {
        "P400": {
          "version": "2.0",
          "open_hours_only": true,
          "waves": [
            { "size": 3, "max_failures": 1, "min_sales": 3 },
            { "after_passed": 2, "size": 50, "max_failures": 3, "min_sales": 3 },
            { "after_passed": 40, "max_failures": 20 }
          ]
        }
      }
    }

- **`open_hours_only`** (default false) times a terminal that's being observed by its shop's open time alone, for `observation`, `offline_after` and `silence_limit`. Here, one that installs at 19:00 passes at 10:00 at the earliest, and may be switched off overnight once it has checked in healthy on the update. A bad check-in still fails it at any hour.
- **`min_sales`** (default 0) applies while its wave is current. A terminal waits with `not_selling` until its `total_sales` has been seen to rise, so that spares don't fill the wave. Once updated, it has to make and send that many sales within one observation, and waits with `awaiting_sales` if it only has the time. Too few sales never fail it.

Leave `min_sales` off the last wave, so that spare terminals can finish. A restart forgets all counts, so a terminal that an earlier update stopped from selling also has to wait for such a wave to get its fix.

### Retiring a terminal
When a terminal is scrapped or sent back, add its exact id to the plan, and restart the worker:

    "retired": ["till-7", "till-9"],

Reports then don't list it, it's nobody's neighbor, and its silence isn't a failure. If it still checks in, it's told to wait with `retired`, and nothing is learned from it.

Retiring doesn't undo what has happened. A slot that it holds stays taken until its time is up. Its place in the wave and its pass or failure still count, in a report's headline too, so a halt stays. If that leaves a full wave with too few terminals to grow, raise the wave's `size`.

When one is repaired, take its id off the list and restart. It's unknown until it checks in, and is then updated like any other, even if it had failed. But it only gets two tries at a version in all, and waits with `failed` if it has had them. If it comes back running an update that it was given and hadn't passed, it's observed first. If it comes back healthy on one that it had passed, it's like any other that passed, and fails if it later breaks. If it comes back broken on any version that it was given, it gets the fix when you name one.

## Reports
A report goes to standard error every minute unless you set `--report-every`, when a rollout grows or halts, and at the end. It lists each model's terminals under their reasons to wait, and gives the cause of each failure. Those with no reason to wait are listed as `downloading` or `ready`.

A terminal is listed as `offline` after `offline_after` without a check-in, or after a restart or a rejected line that names it, until it next checks in. The exceptions are one that's under `failed`, `observing` or `awaiting_sales`, and one whose permission to install still lasts. Those last seen on the plan's version get their own line. Watch it, since silence after a pass is no failure and halts nothing:

      1 offline: it's on the new version, but hasn't checked in lately (till-1)

## The state folder
You can take a backup at any time, but stop the worker before you restore one. If the folder or its `journal` is moved, replaced, emptied or overwritten with something else, the worker says that its state was changed, and stops with 1. It looks before it answers each batch of lines, and every second while it's idle, and that batch gets no answers.

It can't notice these:
- **A restore while the worker is stopped.** It believes the older journal, and every permission, failure and halt since then is lost. A missing journal is taken for a first start. Before you start it, wait for the permissions that it gave to end.
- **A change while it's starting,** or in the instant when it puts a rewritten journal in place. It may then write all that it knows over your change, which loses none of its permissions.
- **An edit that keeps the journal's exact size,** and comes during one of the worker's writes or within a tick of the disk's clock after it.
- **A change that leaves the same folder and journal at the same path,** such as a move that's undone before it looks. That loses nothing.

## Limits
### The gateway and the terminals
- The worker believes what it reads, so run it behind the gateway that authenticates your terminals.
- Ids must be unique across shops. Two terminals with the same id are taken for one, which can fail an update or leave a shop with no terminal.
- The gateway has to pass check-ins on promptly and in order, because they're timed as they're answered. `at` catches a backlog, but not check-ins that are out of order. Without `at`, a terminal that died while the worker was paused can count as cover.
- An outage of the gateway, or a long pause of the worker, looks like silence and can halt a sound rollout. Time when the worker is stopped doesn't count.
- A terminal has to act on a permission at once or not at all, and be done by `until`. It has to ignore `install` if it has made a sale since that check-in.
- A line that's over 64 KiB, or isn't valid JSON, names no terminal. Whatever bad news was in it, its terminal can still count as cover.

### Halts and failures
- One start with a mistyped version lifts a halt, because it discards the model's results. Once you correct the plan, the halted update is given out again.
- Lowering the next wave's `after_passed` can lift a halt too, since that wave's `max_failures` may then apply.
- Raising `max_failures` may need a larger `size`. A plan is refused if a wave's `size`, less its `max_failures`, is below the next wave's `after_passed`.
- A busy terminal that ignores `install` twice fails, and that counts toward a halt.
- A terminal that an install broke on its original version gets no fix. It waits with `unhealthy`.
- A terminal that passes and then goes silent is no failure, and holds nothing back.

### Stalls
- Terminals that never finish downloading can keep every slot between them, if check-ins come in a fixed order.
- An updated terminal whose check-ins are always further apart than `offline_after`, but within `silence_limit`, neither passes nor fails. Nor does one that's never ready for its second try, or that makes too few sales. Each keeps its place in the wave.

### The worker's output
- Reports don't mention rejected lines, so watch the answers for them. If the gateway's clock is over 30 seconds out, reports only show terminals as offline or silent.
- Answers and reports need separate streams. With `2>&1`, a report can land in the middle of an answer.
- If nobody reads the answers, SIGTERM kills the worker after 10 seconds, so it doesn't stop with 0.

## What's proved
`stet prove` proves these rules for every plan and every sequence of check-ins. They go by what the terminals say. Unless it speaks of a restart, a rule is about one run of the worker.

1. **Unsent sales.** A check-in with unsent sales is never answered with `install`.
2. **Cover.** If a shop is open, or opens during the install, a terminal there is only told to install while another can cover for it. The one exception is a terminal whose unbroken run of unhealthy check-ins spans `silence_limit`, which never needs cover.
   - To cover, a terminal has to have checked in healthy and charged within `offline_after`. It can't be away installing, or be running one of the plan's updates that it was given and hasn't passed. Only the plan's current rollouts count, so even a terminal that failed can cover once the plan names another version or leaves its model out.
   - A terminal that's told to install is away until it checks in healthy on that version, or checks in after its permission has ended.
   - A terminal in a closed shop needs cover too while a neighbor is installing, or was given one of the plan's updates and hasn't passed. That leaves out a neighbor that has been retired since it was last told to install.
   - A terminal is never told to wait for cover if it has some, or needs none.
3. **Growth.** A terminal passes only at the end of an unbroken run of healthy check-ins on the new version, which has lasted the plan's observation period by the worker's own clock. Time alone passes nobody. A wave begins only once the required number of distinct terminals have passed.
4. **Waves and halts.** A wave never admits more terminals than its size. A halted rollout stays halted, doesn't grow, and gives no permissions. No terminal is told to install more than twice in a rollout, and a rollout's count of failures never falls. A terminal that was told to install, and hasn't been retired since, fails in each of these cases, going by its check-ins that name the rollout's model:
   - It's silent for over `silence_limit` before it has passed, and its permission has ended. With `open_hours_only`, only its shop's open time counts once it's being observed.
   - It's unhealthy or on another version, once its observation has begun.
   - It checks in after its permission has ended, and is unhealthy, or is still without the update after both tries.
5. **Slots.** A terminal that's told to download holds a slot, and no slot is given beyond the plan's limit. It's freed when the permission ends, or when the terminal says that it has downloaded or runs that very version, and at no other time. A retired terminal's word doesn't free it, and asking again doesn't extend it.
6. **Quiet hours.** An install is only allowed if all of it falls in the shop's quiet hours.
7. **Restarts.** All of this holds after a restart, however the plan was edited:
   - Every slot, and every permission to install that's still in use, is held for its whole length again.
   - No terminal counts as working until it checks in, and every observation starts again.
   - A rollout of the same version neither gains nor loses a pass, a failure or a try, and loses no progress toward a wave, even if its model was left out for a while or its terminals are retired. All of its standing passes count toward growing at once, unless it's still halted in the wave that it had earned, and then it gains nothing. A rollout of another version starts from nothing.
   - The versions that a terminal was given are remembered, even if it's retired.
8. **Rejected lines.** A terminal that a rejected line names stops counting as working, and its observation and any run of unhealthy check-ins start again. The line passes nobody, fails nobody, takes back no permission and ends no silence. A check-in is never accepted if its `at` is over 30 seconds from the worker's clock, which is read for each batch of lines. Finding which terminal a line names is only tested.
9. **Opening hours.** With `open_hours_only`, a terminal that's being observed is timed by the hours of the shop that it last named. This assumes that the machine's monotonic clock never goes back.
   - Time when that shop is shut never counts toward its pass, `offline_after` or `silence_limit`. So it doesn't fail as silent then, unless it was already overdue.
   - If the machine's clock is set between two readings, no more counts than would have by the earlier setting, and never more than has really passed.
   - That all of the open time counts is only proved while the time of day and the monotonic clock move exactly together, which real clocks needn't do. Otherwise it's only tested that a silent terminal fails on time.
   - Naming another shop starts the observation again. In a shop that isn't in the plan, every check-in starts it again, and all time counts as silence.
10. **Sales to pass.** While the current wave has `min_sales`, a terminal only passes at a check-in whose `total_sales`, less its `unsent_sales`, is at least that far above the starting count. That's the first count in the same unbroken observation, or the last that fell. So a count that dips and recovers is taken for new sales.
11. **Retired terminals.** A check-in that isn't rejected is answered with `retired` if its id is on the plan's list, and never otherwise. Such a check-in gets no permission, and changes nothing.
12. **Retired neighbors.** Until a retired terminal has been taken off the list and has checked in, it's never cover, is never the reason for `neighbor_not_back`, and can't fail. After that, an update from before it was retired still can't fail it, until it's told to install again or is back healthy on that update. Over that same time, it only keeps a closed shop's other terminal waiting while it holds a permission to install.
13. **Changed state.** No batch of lines is answered until a check of the state folder and the journal has passed. That the check notices a change is only tested.
14. **Coming back.** A terminal that has a place in a rollout and hasn't failed, and comes back healthy on that update, is then being observed or has passed, even if it had been retired. Unless it's retired again, it then fails if it checks in unhealthy or on another version. It never counts as two failures. This only goes by check-ins that name the rollout's model while that's in the plan.
15. **Earned waves.** A rollout that isn't halted is always in the last wave that its standing passes earn, or a later one.

It's also proved that a permission is for the plan's version and needs `min_battery`, and that a terminal is only told to install what it has downloaded. A check-in is only answered with `up_to_date` if it's healthy on the plan's version. It's never answered with `unhealthy` if it's on a version that the worker remembers giving it, and the plan names another.

## What's only tested
`stet test --scripts` tests these, and no proof covers them:
- **That anything goes ahead.** A worker that told every terminal to wait would keep all of the rules. Tests show that a sound terminal gets its permissions and passes, that a broken one gets its fix, that a repaired one is updated, and that rollouts finish.
- **Whether a shop is open or quiet at a given moment.** The proofs take that from src/hours.stet and the time zone. Those about cover and quiet hours also assume that it only changes on a whole minute.
- **The journal.** A restart is proved from all of one run's records to the next run's start, and it's proved that no answers are returned until a save has succeeded. That the save has all that changed, and reads back after a kill, a power cut or a failed write, is tested. So is that one damaged byte never loses a record unnoticed, and that earlier releases' journals still open.
- **Noticing that the state was changed.** That's tried on a simulated disk, and with real commands.
- **That the results of a model that's left out affect no answer or report.** It's proved that only retiring a terminal changes them.
- **The order of the reasons to wait, and those that no rule above covers.** They include `not_selling`, `download_timed_out`, and the choice between `observing` and `awaiting_sales`.
- **What's read and written.** That's the plan, the check-ins, the text and order of answers, and the reports, including that they leave out retired terminals and show the silent ones as offline.

Nor is it proved that the worker never panics. Overflow, and lookups of a terminal or a model that has to be known, are checked at run time, and a failed check stops the worker.

src/audit.tests plays 600 unreliable fleets, and judges each permission from the history alone. src/replanning.tests plays 600 more through restarts that edit the plan, half of them with retirements, and judges by what the terminals are really doing. src/trading.tests compares 1,000 runs with both settings against a slow model.

test/large_fleet.py takes 100,000 terminals through a rollout with the built program. At that size the worker uses about 160 MB, and answers some 900,000 check-ins a second when they change nothing that's saved. test/silent_weekend.py shows that answers are no slower while that many are silent in shut shops, and test/many_retired.py that they're no slower with 50,000 retired. With `open_hours_only`, the worker visits every observed terminal whenever a shop may open or shut, which takes about 0.1 s for 100,000.

## Finding your way around the code
- NOTES.md has the rules that must always hold, and the finer ones that this page leaves out.
- src/gate.stet answers a check-in, and has most of the claims. Its parts are in src/gate/, where decision.stet has the order of the reasons.
- src/worker.stet reads, saves, answers and reports, and src/report.stet has the reports' words.
- src/retirement.stet explains how *retired*, *forgotten* and *withdrawn* differ.
- src/rules/ has the tests of each rule, and src/support/ has the helpers that tests share. The scripts in test/ run the built program.
