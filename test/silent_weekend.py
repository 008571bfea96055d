#!/usr/bin/env python3
"""Has 100,000 terminals go silent in shops that are shut, while they're being observed with
open_hours_only. None may fail, and the built program has to answer as quickly as before."""
import threading
import time

from support import check_in, last_report, send, shop, start, typical_wait, write_plan

TERMINALS, SHOP_SIZE, SILENCE_LIMIT = 100_000, 4, 5
DAYS = ["mon", "tue", "wed", "thu", "fri", "sat", "sun"]

later_day = DAYS[(time.gmtime().tm_wday + 3) % 7]
shut_shop = shop("Europe/Paris", [f"{later_day} 08:00-18:00"])
limit = f"{SILENCE_LIMIT}s"
write_plan(install_time=limit, offline_after=limit, silence_limit=limit, observation="1ms",
           shops={f"s{number}": shut_shop for number in range(TERMINALS // SHOP_SIZE)},
           open_hours_only=True)


def update_fleet():
    """Each shop has a spare that had the new version already, and covers for the rest."""
    lines = []
    for number in range(TERMINALS):
        shop_name = f"s{number // SHOP_SIZE}"
        if number % SHOP_SIZE == 0:
            lines.append(check_in(f"spare-{shop_name}", shop_name, "2.0"))
        lines += [check_in(number, shop_name, "1.0"), check_in(number, shop_name, "2.0")]

    sender = threading.Thread(target=send, args=(worker, b"".join(lines)), daemon=True)
    sender.start()
    assert sum(b"observing" in worker.stdout.readline() for _ in lines) == TERMINALS
    sender.join()


with open("reports", "w") as reports:
    worker = start(stderr=reports)
try:
    spare = check_in("spare-s0", "s0", "2.0")
    before = typical_wait(worker, spare, b"up_to_date")
    update_fleet()
    time.sleep(SILENCE_LIMIT + 1)
    after = typical_wait(worker, spare, b"up_to_date")
    print(f"an answer took {before * 1e6:.0f} us before, and {after * 1e6:.0f} us after")

    # A search of every trial would add a millisecond or so to each answer.
    assert after < 3 * before + 200e-6

    worker.terminate()
    assert worker.wait(30) == 0
finally:
    worker.kill()

report = last_report("reports")
assert "100000 told to install, 0 passed, 0 failed" in report, report
