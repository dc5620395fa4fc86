# Notes

## Open questions
None.

## Rules that must always hold
1. My household sees only readings taken while we owned the device, whenever they were uploaded.
   A device's token reveals no temperature.
2. A device has exactly one owner at each minute from its first, even when corrections, sales and
   placements arrive at once. It's in at most one room, which is that owner's.
3. A reading stops counting for my room when it goes stale, or its sensor moves or is sold.
4. My main sensor is used whenever it has a reading that counts. Otherwise another one in the room
   is, and a minute is unknown only if none has one.
5. Measured and unknown minutes add up exactly to the period that I asked for.
6. My history and a device's latest reading are the same whether its readings arrive late, twice or
   out of order, as long as it gives one temperature for each moment. If it gives two, the first to
   arrive stays.
7. Only staff can move a recorded date or correct a record. Each repair and correction is kept, with
   who made it, why, and what it replaced.
8. A stored temperature is the nearest hundredth to what the device sent.
9. An unset clock, a failed measurement or a wild number never keeps the rest of its batch from being
   stored, in a batch of up to 256 KiB. Anything else that's malformed, such as an unknown field or a
   time with no offset, gets the whole batch a 400, so that a device that speaks the wrong format
   keeps its readings.
10. After any corrections, my readings, histories and reports are just what they'd be if the records
    that still stand had been made rightly in the first place. No reading is changed or lost.
11. A placement that stands counts whenever my household owned the device at its date, in whatever
    order the sales, repairs and corrections were recorded. It never passes to another household.
12. My list of devices and each page of my readings stay quick, however many readings have piled up.

## Other rules

### Readings and reports
- A moment is kept to the microsecond, however it's spelled. A space will do for the `T`, and an
  offset needs no colon.
- A rejected reading leaves no trace, so an earlier one goes on counting, and its moment stays free.
- A reading counts from the start of the minute in which it was taken, for its device's
  `stale_after_minutes` (1 to 1,440). Of a device's readings in one minute, the last stands for it.
  In the list of devices, a move or a sale doesn't make it stale any sooner.
- Of two sensors that have readings from the same minute, and aren't the main one, the device that
  the household has owned longer is used, and then the one that was recorded first.
- Minutes that haven't begun are unknown.
- Both ends of a comfort range are comfortable. Changing it changes reports on the past too.
- Averages and hours leave out unknown minutes, and a tie in their rounding goes to the even hundredth.

### Placements and main sensors
- Every placement is a move, even into the same room, so the readings before it stop counting. One
  that's been cancelled isn't a move.
- A placement or a choice of main sensor replaces any other for the same minute, and takes its id.
  When one is cancelled, the one before it runs on, and its minute is free.
- A main sensor has to be owned when it's chosen, and is only preferred while it's in the room. The
  choice outlasts a sale, so it applies again if the device is bought back and placed there.
- When owners change, by a sale, a repair or a correction, no placement changes its id or its date.
  - A household that loses an ownership loses its placements with it, for good.
  - Any other placement belongs to its household's ownership at its date. If that's someone else's
    time, it stays with the ownership that last had it, or the one that this is joined to.
  - If that gives an ownership two for one minute, the later ownership's stays. The other is lost.
  - Only the part of a placement that falls in its ownership counts. So in a new ownership, the
    device is in no room until its first placement in that time, whenever that was recorded.

### Sales, repairs and corrections
- A recorded date is from 2000 on, and no later than the end of the current minute.
- Only the recorded owner, or staff, can pass a device on. A sale can be backdated to any minute
  after the seller got it. A former owner can still read and place it for the time that it was theirs.
- A repair can't change the order of a device's owners. It can move a placement or a main sensor to
  any free minute at which the household owned the device, and to no other.
- Later sales stand when an ownership is cancelled, and a missed sale's buyer has the device until
  the next one.
- Two ownerships in a row by one household become one, which has the id of the earlier. Otherwise a
  reassigned ownership keeps its id, and a missed sale gets a new one. The id of an ownership or a
  placement that's gone gets 404.
- A correction is refused for its body first, then for an unknown record, a date in the future and
  an unknown household, in that order, and only then with a 409.
- Support's lists are empty for a device or a room that doesn't exist.

### Ids, quotas and load
- The ids of new rooms, placements and main sensors are random numbers of up to 15 digits, so they
  say nothing of other households. A household's rooms and ownerships are listed in the order that
  they were recorded.
- A household can have 500 rooms, 10,000 placements for each time that it owns a device, 10,000
  choices of main sensor for each room, and 100 sales of one device. Readings have no quota, and are
  kept for good.
- Cancelled records don't count toward a quota, and no quota refuses a correction or keeps a placement
  from the ownership at its date. A household that's left over its quota of placements can still
  replace them, but can't add any.
- Six histories or reports are worked out at a time, and two for one household. One that waits over
  a minute gets 503.
- `/healthz` gives 503 if the database hasn't answered a read within 2 seconds, even if it's only
  busy. It doesn't try a write, and its answer may be a quarter of a second old. After an outage in
  which connections went silent, it can take about 10 seconds to give 200 again.
