# Notes

## Open questions
None.

## Rules that must always hold
1. My household sees only readings taken while we owned the device, whenever they were uploaded.
   A device's token reveals no temperature.
2. A device has exactly one owner at each minute from its first, even when corrections, sales and
   placements arrive at once. It's in at most one room, which is that owner's.
3. A reading stops counting for my room when it goes stale, or its sensor moves or is sold.
4. My main sensor is used whenever it has a reading that counts. Otherwise another one in the room
   is, and a minute is unknown only if none has one.
5. Measured and unknown minutes add up exactly to the period that I asked for.
6. My history is the same whether a device's readings arrive late, twice or out of order, as long as
   it gives one temperature for each moment. If it gives two, the first to arrive stays.
7. Only staff can move a recorded date or correct a record. Each repair and correction is kept, with
   who made it, why, and what it replaced.
8. A stored temperature is the nearest hundredth to what the device sent.
9. An unset clock, a failed measurement or a wild number never keeps the rest of its batch from being
   stored, in a batch of up to 256 KiB. Anything else that's malformed, such as an unknown field or a
   time with no offset, gets the whole batch a 400, so that a device that speaks the wrong format
   keeps its readings.
10. After any corrections, my readings, histories and reports are just what they'd be if the records
    that still stand had been made rightly in the first place. No reading is changed or lost.
11. A device's latest reading is the same whichever order its readings arrived in, as long as it
    gives one temperature for each moment.
12. My list of devices stays quick, however many readings they have piled up.
13. A placement that stands counts whenever my household owned the device at its date, in whatever
    order the sales, repairs and corrections were recorded. It never passes to another household.
14. A page of my readings is quick, however many come before it.

## Other rules
- The device's `taken_at` decides whose a reading is, and when it arrived doesn't.
- Of two temperatures for one moment, the first to arrive stays.
- A repair doesn't narrow the dates at which a household may record its own placements and main
  sensors.
- A buyer doesn't have to accept a device. Only the recorded owner, or staff, can pass one on.
- The operator holds and installs a device's token, and it outlasts a sale. If it leaks, the
  operator replaces it.
- A reading counts from the start of the minute in which it was taken, for its device's
  `stale_after_minutes` (1 to 1,440). Of a device's readings in one minute, the last stands for it.
- Minutes that haven't begun are unknown.
- In the list of devices, the latest reading goes by `taken_at`, and is shown even if it's stale or
  from a fast clock. A device is silent if there's none, or it's stale. A move or a sale doesn't make
  it stale any sooner.
- A sold device goes silent for its seller even though it works, and is silent for its buyer until it
  takes a reading for them.
- Each item of a device that was bought back shows the same latest reading.
- Without a main sensor's reading, the one from the latest minute is used. A tie goes to the device
  that the household has owned longer, and then to the one that was recorded first.
- Every placement is a move, even into the same room, so the readings before it stop counting.
- A household that gains a new ownership, by a sale or a correction, has the device in no room until
  its first placement in that time, whenever that was recorded.
- A placement belongs to its household's ownership at its date, and keeps its id. One that's dated in
  someone else's time stays with the ownership that last had it. Of two for a minute that becomes the
  household's, the later ownership's stays, and the other is lost.
- A placement or a choice of main sensor replaces any other for the same minute.
- A main sensor has to be owned when it's chosen, and is only preferred while it's in the room.
- A recorded date is from 2000 on, and no later than the end of the current minute.
- A sale can be backdated to any minute after the seller got the device. A former owner can still
  read and place the device for the time that it was theirs.
- A repair can't change the order of a device's owners, or move a placement or a main sensor to a
  time when the household didn't own the device. Any free minute when it did will do. Repairing a sale
  leaves placements' dates alone, and whatever part of one falls outside its ownership doesn't count.
- Cancelling an ownership gives its time to the owner before it, and later sales stand. A missed
  sale's buyer has the device until the next recorded sale.
- A household that loses an ownership loses its placements with it, for good, and nobody inherits
  them. Its choices of main sensor stay. An ownership that grows or shrinks keeps its placements, so
  one that fell outside it can count again.
- Two ownerships in a row by one household become one, with the placements of both. Where both have
  one for a minute, the later ownership's stays.
- A reassigned ownership keeps its id, and a missed sale gets a new one. Ownerships that become one
  have the id of the earliest, and the others' ids then get 404, as a lost placement's does.
- When a placement or a main sensor is cancelled, the one before it runs on, and its minute is free.
  A cancelled placement isn't a move.
- A correction is refused for its body first, then for an unknown record, then for a date in the
  future or an unknown household, and only then with a 409.
- The ids of new rooms, placements and main sensors are random numbers of up to 15 digits, so they
  say nothing of other households. Ownerships are numbered across the service in the order that they
  were recorded, which settles ties and orders a household's devices. The time that a reply takes
  isn't hidden.
- Rooms are listed in the order that they were added.
- Support sees dates, ids and serials, and never a temperature. The operator can make any
  household's token.
- Both ends of a comfort range are comfortable. Changing it changes reports on the past too.
- Averages and hours are rounded to hundredths, with a tie going to the even one. Unknown minutes
  are in neither.
- An upload rejects, one by one, a reading from an unset clock, over 5 minutes ahead, with a failed
  measurement, or outside -100 to 150 °C, and gives the first of those reasons that applies. Any other
  for a moment that has a reading is a duplicate, whatever its temperature.
- A clock is unset if `taken_at` is before 2000, null, empty or left out, or names no real time but
  would with other digits.
- A household can have 500 rooms, 10,000 placements for each time that it owns a device, 10,000
  choices of main sensor for each room, and 100 sales of one device. Readings have no quota, and are
  kept for good.
- Cancelled records don't count toward a quota, and no quota refuses a correction or keeps a placement
  from the ownership at its date. A household that's left over its quota of placements can still
  replace them, but can't add any.
- Six histories or reports are worked out at a time, and two for one household. One that waits over
  a minute gets 503.
- `/healthz` gives 503 if the database hasn't answered a read within 2 seconds, even if it's only
  busy. It doesn't try a write, and its answer may be a quarter of a second old. After an outage in
  which connections went silent, it can take about 10 seconds to give 200 again.
