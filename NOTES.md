# Notes

## Open questions
SPEC.md is a short brief. These are the readings that the program takes, for the owner to confirm.

- **Are quiet hours when updates may happen, or when they mustn't?** They're taken as the hours when trade is quiet, so installs happen only then. They may overlap the opening hours. Downloads happen at any hour.
- **How does a shop with one terminal get an update?** Only while it's closed, and will stay closed for the whole install. If it never closes, that terminal waits, and the report says why.
- **Are versions ordered?** No, they're only names. Any terminal that isn't on the plan's version is updated to it, even from a later one. That's also how to roll back.
- **Who lifts a halt?** The operator does, by naming another version or raising `max_failures` in the plan.

## Rules that must always hold
1. A terminal with unsent sales is never told to install.
2. An open shop's last working terminal is never taken out of service.
3. A rollout grows only after the required number of distinct terminals have stayed healthy for the whole observation period.
4. No more terminals get an update than its wave allows, and once too many have failed, no more of that model do.
5. No more terminals download at once than there are slots.
6. Nothing is installed outside the shop's quiet hours.
7. A restart forgets no permission that was given, and no failure.
