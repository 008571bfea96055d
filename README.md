# update-gate

A worker that answers payment terminals' check-ins with permission to download an update, to install it, or a reason to wait. It widens each model's rollout as updated terminals stay healthy, halts it if too many fail, and leaves every open shop a terminal to sell with.

    stet build
    tmp/main example/plan.json tmp/state < example/check-ins.jsonl

The full command is `update-gate PLAN STATE [--report-every DURATION]`. It reads check-ins from standard input, answers on standard output, and keeps its progress in the folder STATE. Run it behind the gateway that authenticates your terminals, since it believes what it reads. It stops with 0 at the end of its input, SIGTERM or Ctrl-C, with 1 if it can't read, save or answer or its state is changed under it, and with 2 if it can't start.

## Check-ins and answers
Each is one line of JSON. Every line gets one answer, in order.

    {"terminal":"till-1","model":"P400","shop":"airport","version":"1.0","battery":90,"unsent_sales":0,"healthy":true,"downloaded":"2.0"}

`healthy` says whether the terminal could take a payment. `downloaded` is the version that it has ready to install. The gateway can add `at`, which is when it received the check-in, in RFC 3339 with `Z` or an offset. `total_sales` is the terminal's running count of sales made, sent or not. Only those three may be null or left out. There are four answers:

    {"terminal":"till-1","action":"download","version":"2.0","until":"2027-01-07T23:30:00Z"}
    {"terminal":"till-1","action":"install","version":"2.0","until":"2027-01-07T23:15:00Z"}
    {"terminal":"till-1","action":"wait","reason":"unsent_sales"}
    {"action":"reject","error":"…"}

src/reason.stet lists the reasons. The rules depend on three things from the other side:
- A terminal acts on a permission at once or not at all, and is done by `until`.
- It ignores `install` if it has made a sale since that check-in.
- The gateway passes check-ins on promptly and in order, because they're timed as they're answered.

A check-in is rejected if its `at` is malformed, or is over 30 seconds before or after the worker's clock when it comes to be answered. As after any rejected line that names it, its terminal then counts as offline until its next accepted check-in. Without `at`, a backlog can't be told from fresh check-ins, so after a pause of the worker a terminal that has since died can count as cover. With or without it, a long pause can still fail sound terminals as silent.

## The plan
example/plan.json is a whole one. It's read at the start, so restart the worker to change it.

| Field | Meaning |
|-|-|
| `download_slots` | How many terminals may download at once, over all models |
| `download_time`, `install_time` | How long each permission lasts, such as `"15m"` |
| `min_battery` | The percentage needed to download, to install, or to cover for a terminal that does |
| `offline_after` | After this long without a check-in, a terminal isn't counted as working, and its observation starts again |
| `silence_limit` | After any longer, a terminal that was told to install and hasn't yet passed has failed. One that has been unhealthy for this long needs no cover to install |
| `observation` | How long an updated terminal has to stay healthy to pass |
| `shops` | Each shop's time `zone`, its `open` hours, and the `quiet` hours in which it may install. Hours look like `"22:00-05:00"`, `"mon-sat 07:00-18:00"` or `"00:00-24:00"` |
| `models` | Each model's new `version`, its `waves` and, if you like, `open_hours_only` |
| `retired` | The ids of terminals to forget, if there are any |

A wave begins once `after_passed` terminals have passed. It lets `size` terminals install, or all of them if that's left out, and halts at one failure more than `max_failures`. All three count from the start of the rollout.

### Judging an update by a day's trading
By default, a terminal can pass while its shop is shut. So a whole fleet can update in one night, and an update that breaks at the first sale takes every shop. And shops that switch off overnight halt a sound update as silent. Two settings prevent that, apart or together:

    {
      "download_slots": 2, "download_time": "30m", "install_time": "15m", "min_battery": 40,
      "offline_after": "5m", "silence_limit": "30m", "observation": "2h",
      "shops": {
        "bakery": { "zone": "Europe/London", "open": ["08:00-18:00"], "quiet": ["19:00-06:00"] }
      },
      "models": {
        "P400": {
          "version": "2.0",
          "open_hours_only": true,
          "waves": [
            { "size": 3, "max_failures": 1, "min_sales": 3 },
            { "after_passed": 2, "size": 50, "max_failures": 3, "min_sales": 3 },
            { "after_passed": 40, "max_failures": 20 }
          ]
        }
      }
    }

- **`open_hours_only`** (default false) times a terminal that's being observed by its shop's open time alone, for `observation`, `offline_after` and `silence_limit`. Here, one that installs at 19:00 passes at 10:00 at the earliest, and may be switched off overnight once it has checked in healthy on the update. A bad check-in still fails it at any hour.
- **`min_sales`** (default 0) applies while its wave is current. A terminal waits with `not_selling` until its `total_sales` has been seen to rise, so that spares don't fill the wave. Once updated, it has to make and send that many sales within one observation, and waits with `awaiting_sales` if it only has the time. Too few sales never fail it.

Leave `min_sales` off the last wave, so that spare terminals can finish. A restart forgets all counts, so a terminal that an earlier update stopped from selling also has to wait for such a wave to get its fix.

### Retiring a terminal
When a terminal is scrapped or sent back, add its exact id to the plan, and restart the worker:

    "retired": ["till-7", "till-9"],

It's then under no reason in the reports, it's nobody's neighbor, and its silence isn't a failure. If it still checks in, it's told to wait with `retired`, and nothing is learned from it.

Retiring doesn't undo what has happened. A slot that it holds stays taken until its time is up. Its place in the wave and its pass or failure still count, in a report's headline too, so a halt stays. If that leaves a full wave with too few terminals to grow, raise the wave's `size`.

When one is repaired, take its id off the list and restart. It's unknown until it checks in, and is then updated like any other, even if it had failed. But it only gets two tries at a version in all, and waits with `failed` if it has had them. If it comes back running an update that it was given and hadn't passed, it's observed first. If it comes back healthy on one that it had passed, it's like any other that passed, and fails if it later breaks. If it comes back broken on any version that it was given, it gets the fix when you name one.

## The state folder
You can take a backup at any time, but stop the worker before you restore one. If the folder or its `journal` is moved, replaced, emptied or overwritten with something else, the worker says that its state was changed, and stops with 1. It looks before it answers each batch of lines, and every second while it's idle, and that batch gets no answers.

It can't notice these:
- **A restore while the worker is stopped.** It believes the older journal, and every permission, failure and halt since then is lost. A missing journal is taken for a first start. Before you start it, wait for the permissions that it gave to end.
- **A change while it's starting,** or in the instant when it puts a rewritten journal in place. It may then write all that it knows over your change, which loses none of its permissions.
- **An edit that keeps the journal's exact size,** and comes during one of the worker's writes or within a tick of the disk's clock after it.
- **A change that leaves the same folder and journal at the same path,** such as a move that's undone before it looks. That loses nothing.

## Reports
A report goes to standard error every minute, when a rollout grows or halts, and at the end. The example prints this:

    Progress at 2027-01-07T23:00:00.000Z, with 0 of 2 download slots in use
    P400 to 2.0: wave 1 of 3, 1 of 3 told to install, 0 passed (2 to grow), 0 failed (1 allowed)
      1 installing: it was told to install, and isn't back yet (till-1)
      1 unsent_sales: it has unsent sales (till-2)
      1 low_battery: its battery is too low (counter)

A terminal is listed as `offline` after `offline_after` without a check-in, or after a restart or a rejected line that names it, until it next checks in. The exceptions are one that's under `failed`, `observing` or `awaiting_sales`, and one whose permission to install still lasts. Those last seen on the plan's version get their own line. Watch it, since silence after a pass is no failure and halts nothing:

      1 offline: it's on the new version, but hasn't checked in lately (till-1)

## What's proved
The numbers are those of the rules in NOTES.md. Rule 7 says what carries over from one run of the worker to the next, and the others hold within a run, for every plan. All of them go by what the terminals say, and learn nothing from a retired terminal's check-in. Most of the claims are on `Gate.answer`, `Gate.advance` and `Gate.distrust`, in terms that src/gate/promises.stet defines, and in src/gate/restart.stet.

1. **Sales.** A check-in with unsent sales is never answered with `install`.
2. **Shops.** If a shop is open, or opens during the install, a terminal there is only told to install while another can cover for it.
   - To cover, a terminal has to have lately checked in healthy and charged. It can't be away installing, or be running one of the plan's updates that it was given and hasn't passed. Only the plan's current rollouts count, so even a terminal that failed can cover once the plan names another version or leaves its model out.
   - A terminal that's told to install is away until it checks in healthy on that version, or checks in after its permission has ended.
   - A closed shop needs the same cover while another of its terminals is installing, or was given one of the plan's updates and hasn't passed (but see 12).
   - A terminal needs no cover once its unbroken run of unhealthy check-ins spans `silence_limit`. It's never told to wait for cover, and nor is one that has some.
3. **Growth.** A terminal passes only at the end of an unbroken run of healthy check-ins on the new version, which has lasted the plan's observation period by the worker's own clock. Time alone passes nobody. A wave begins only once the required number of distinct terminals have passed (and see 15).
4. **Waves and halts.** A wave never admits more terminals than its size. A halted rollout stays halted, doesn't grow, and gives no permissions. No terminal is told to install more than twice in a rollout. A rollout's count of failures never falls. Each of these fails a terminal that was told to install (but see 12), going by its check-ins that name the rollout's model:
   - It's silent for too long before it has passed, going by the time that counts (see 9). That never fails it while its permission lasts.
   - It's unhealthy or on another version, once its observation has begun.
   - It checks in after its permission has ended, and is unhealthy, or is still without the update after both tries.
5. **Slots.** A terminal that's told to download holds a slot, and no slot is given beyond the plan's limit. It's freed when the permission ends, or when the terminal says that it has downloaded or runs that very version, and at no other time. Asking again doesn't extend it.
6. **Quiet hours.** An install is only allowed if all of it falls in the shop's quiet hours.
7. **Restarts.** However the plan was edited:
   - Every slot and every permission to install is held for its whole length again. The exception is an ended permission whose terminal was retired in an earlier run, and hasn't returned.
   - No terminal counts as working until it checks in, and every observation starts again.
   - A rollout of the same version neither gains nor loses a pass, a failure or a try, and loses no progress toward a wave, even if its model was left out for a while or its terminals are retired. All of its standing passes count toward growing at once, unless it's still halted, and then it gains nothing. One of another version starts from nothing.
   - The versions that a terminal was given are remembered, even if it's retired.
8. **Rejected lines.** A terminal that a rejected line names stops counting as working, and its observation and any run of unhealthy check-ins start again. The line passes nobody, fails nobody, takes back no permission and ends no silence. Finding which terminal it names is only tested, and a line that's too long or isn't valid JSON names nobody. A check-in is never accepted if its `at` is over 30 seconds from the worker's clock, which is read for each batch of lines.
9. **Opening hours.** With `open_hours_only`, a terminal that's being observed goes by the shop that it last named. This assumes that the machine's monotonic clock never goes back.
   - Time when that shop is shut never counts toward its pass, `offline_after` or `silence_limit`. So it doesn't fail as silent then, unless it was already overdue.
   - If the machine's clock is set between two readings, no more counts than would have by the earlier setting, and never more than has really passed.
   - That all of the open time counts is only proved while the time of day and the monotonic clock move exactly together, which real clocks needn't do. Otherwise it's only tested that a silent terminal fails on time.
   - Naming another shop starts the observation again. In a shop that isn't in the plan, every check-in starts it again, and all time counts as silence.
10. **Sales to pass.** While the current wave has `min_sales`, a terminal only passes at a check-in whose `total_sales`, less its `unsent_sales`, is at least that far above the starting count. That's the first count in the same unbroken observation, or the last that fell. So a count that dips and recovers is taken for new sales.
11. **Retired terminals.** A check-in that isn't rejected is answered with `retired` just when its id is on the plan's list. It gets no permission, and changes nothing.
12. **Forgetting them.** A retired terminal returns when it checks in after being taken off the list.
    - Until then it's never cover, never the reason for `neighbor_not_back`, and can't fail.
    - After that, an update from before it was retired still can't fail it, until it's told to install again or is back healthy on that update (see 14).
    - Over that same time, it only keeps a closed shop's other terminal waiting while it holds a permission to install.
13. **Changed state.** No batch is answered until a check of the state folder and the journal has passed. That the check notices a change is only tested.
14. **Coming back.** A terminal that has a place in a rollout and hasn't failed, and comes back healthy on that update, is then being observed or has passed, even if it had been retired. Unless it's retired again, a bad check-in then fails it, as in 4. It never counts as two failures. This only goes by check-ins that name the rollout's model while that's in the plan.
15. **Earned waves.** A rollout that isn't halted is always in the last wave that its standing passes earn, or a later one.

It's also proved that a permission is for the plan's version and needs `min_battery`, and that a terminal is only told to install what it has downloaded. A check-in is only answered with `up_to_date` if it's healthy on the plan's version. It's never answered with `unhealthy` if it's on a version that the worker remembers giving it, and the plan names another.

## Where the proofs stop
These are only tested:
- **That anything goes ahead.** A worker that told every terminal to wait would keep all of the rules. Tests show that a sound terminal gets its permissions and passes, that a broken one gets its fix, that a repaired one is updated, and that rollouts finish.
- **Whether a shop is open or quiet at a given moment.** Rules 2, 6 and 9 take that from src/hours.stet and the time zone. Rules 2 and 6 also assume that it only changes on a whole minute.
- **The journal.** Rule 7 is proved from all of one run's records to the next run's start, and it's proved that no answers are returned until a save has succeeded. That the save has all that changed, and reads back after a kill, a power cut or a failed write, is tested. So is that one damaged byte never loses a record unnoticed, and that an earlier release's returned terminals are recognized.
- **Noticing that the state was changed (rule 13).** That's tried on a simulated disk, and with real commands.
- **That the results of a model that's left out affect no answer or report.** It's proved that only retiring a terminal changes them.
- **The other reasons to wait,** such as a terminal's own health, `not_selling`, or its turn after a download that timed out. So is the choice between `observing` and `awaiting_sales`.
- **What's read and written.** That's the plan, the check-ins, the text and order of answers, and the reports, including that they leave out retired terminals and show the silent ones as offline.

Nor is it proved that the worker never panics. Overflow, and lookups of a terminal or a model that has to be known, are checked at run time, and a failed check stops the worker.

src/audit.tests plays 600 unreliable fleets, and judges each permission from the history alone. src/replanning.tests plays 600 more through restarts that edit the plan, half of them with retirements, and judges by what the terminals are really doing. src/trading.tests compares 1,000 runs with both settings against a slow model. test/large_fleet.py takes 100,000 terminals through a rollout with the built program. At that size the worker uses about 160 MB, and answers some 900,000 check-ins a second when they change nothing that's saved. test/silent_weekend.py shows that answers are no slower while that many are silent in shut shops, and test/many_retired.py that they're no slower with 50,000 retired. With `open_hours_only`, the worker visits every observed terminal whenever a shop may open or shut, which takes about 0.1 s for 100,000.
