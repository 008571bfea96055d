# update-gate

A worker that answers payment terminals' check-ins with permission to download an update, to install it, or a reason to wait. It widens each model's rollout as updated terminals stay healthy, halts it if too many fail, and leaves every open shop a terminal to sell with.

    stet build
    tmp/main example/plan.json tmp/state < example/check-ins.jsonl

The full command is `update-gate PLAN STATE [--report-every DURATION]`. It reads check-ins from standard input, answers on standard output, and keeps its progress in the folder STATE. Run it behind the gateway that authenticates your terminals, since it believes what it reads. It stops with 0 at the end of its input, SIGTERM or Ctrl-C, with 1 if it can't read, save or answer, and with 2 if it can't start.

## Check-ins and answers
Each is one line of JSON. Every line gets one answer, in order.

    {"terminal":"till-1","model":"P400","shop":"airport","version":"1.0","battery":90,"unsent_sales":0,"healthy":true,"downloaded":"2.0"}

`healthy` says whether the terminal could take a payment. `downloaded` is the version that it has ready to install, and is the only field that may be left out. There are four answers:

    {"terminal":"till-1","action":"download","version":"2.0","until":"2027-01-07T23:30:00Z"}
    {"terminal":"till-1","action":"install","version":"2.0","until":"2027-01-07T23:15:00Z"}
    {"terminal":"till-1","action":"wait","reason":"unsent_sales"}
    {"action":"reject","error":"…"}

src/reason.stet lists the reasons. The rules depend on three things from the other side:
- A terminal acts on a permission at once or not at all, and is done by `until`.
- It ignores `install` if it has made a sale since that check-in.
- The gateway passes check-ins on promptly and in order, because they're timed as they're read.

## The plan
example/plan.json is a whole one. It's read at the start, so restart the worker to change it.

| Field | Meaning |
|-|-|
| `download_slots` | How many terminals may download at once, over all models |
| `download_time`, `install_time` | How long each permission lasts, such as `"15m"` |
| `min_battery` | The percentage needed to download, to install, or to cover for a terminal that does |
| `offline_after` | After this long without a check-in, a terminal isn't counted as working, and its observation starts again |
| `silence_limit` | After any longer, a terminal that was told to install and hasn't yet passed has failed |
| `observation` | How long an updated terminal has to stay healthy to pass |
| `shops` | Each shop's time `zone`, its `open` hours, and the `quiet` hours in which it may install. Hours look like `"22:00-05:00"`, `"mon-sat 07:00-18:00"` or `"00:00-24:00"` |
| `models` | Each model's new `version` and its `waves` |

A wave begins once `after_passed` terminals have passed. It lets `size` terminals install, or all of them if that's left out, and halts at one failure more than `max_failures`. All three count from the start of the rollout.

## Reports
A report goes to standard error every minute, when a rollout grows or halts, and at the end. The example prints this:

    Progress at 2027-01-07T23:00:00.000Z, with 0 of 2 download slots in use
    P400 to 2.0: wave 1 of 3, 1 of 3 told to install, 0 passed (2 to grow), 0 failed (1 allowed)
      1 installing: it was told to install, and isn't back yet (till-1)
      1 unsent_sales: it has unsent sales (till-2)
      1 low_battery: its battery is too low (counter)

## What's proved
These hold for every check-in, within one run of the worker:
- A check-in with unsent sales is never answered with `install`.
- A terminal in a shop that's open is only told to install if another there has lately checked in healthy, and isn't away installing. Nothing is told to install outside its shop's quiet hours. Working out from the plan whether a shop is open or quiet is only tested, and so is looking ahead to the end of the install.
- A terminal passes only at the end of an unbroken run of healthy check-ins on the new version, as long as the observation period. A wave begins only once the required number of distinct terminals have passed.
- A wave never admits more terminals than its size. A halted rollout stays halted, doesn't grow, and gives no permissions.
- Each terminal that's told to download holds a slot, and no slot is given beyond the limit. Freeing them at the right time is only tested.

## What's only tested
- That rollouts do go ahead and finish, that silence and other faults are counted as failures, and the rules for closed shops and batteries.
- That a restart forgets no permission or failure, under simulated kills, power cuts and disk faults.
- Reading the plan and the check-ins, and the text of answers and reports.

src/audit.tests plays 600 unreliable fleets, and judges each permission from the history alone. test/large_fleet.py takes 100,000 terminals through a rollout with the built program. At that size the worker uses about 140 MB, and answers some 900,000 check-ins a second when they change nothing that's saved.
