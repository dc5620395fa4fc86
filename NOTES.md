# Notes

## Open questions
- **Whose is a reading from a fast clock, just before a sale?** Today the device's `taken_at`
  decides, and may be 5 minutes ahead. So a reading that arrives at 09:00, dated 09:04, goes to
  whoever buys the device at 09:01. Storing when each arrived would catch that, but not a late
  upload, and a history would then depend on when readings arrive, against rule 6.
- **Should a null or a 21.0625 fail its whole batch?** Today a temperature that isn't a number, or
  is possible but has over two places, makes the batch malformed, so a device has to drop or round
  it. The service could round it, or reject just that reading.
- **May a household override a repair?** Today it can record a new placement or main sensor at the
  date that support moved one from. That has the effect of moving it back, and isn't in the log.
- **May households tell anything of each other's activity?** Today ownership ids are in sequence,
  so they show roughly how many sales and devices the service has recorded. And one that buys a
  device back waits about 0.2 s longer for its list of readings for each million taken in between.
- **Which counts, if a device gives two temperatures for one moment?** Today the first to arrive
  does, and the other counts as a duplicate. So here the order of arrival shows in a history, and
  rule 6 says so. Choosing by value, or trusting neither, would end that, but a later upload could
  then overrule a stored reading.
- **Must a buyer accept a device?** Today the seller's word is enough. Household ids are random, so
  a seller only knows one that the buyer gave them.
- **What if a seller never records a sale, or names the wrong buyer?** SPEC.md only lets support
  repair dates. Today only the recorded owner can pass a device on, and until they do, its readings
  are theirs.
- **Who holds a device's token?** Today the operator installs it, and it stays with the device
  through a sale, so that late readings still arrive. A household that got hold of it could upload
  false readings for any date, even in another owner's time, and test whether a moment has a
  reading. It couldn't learn a temperature. A token for each ownership would end that, but someone
  would have to install one at each sale.

## Rules that must always hold
1. My household sees only readings taken while we owned the device, whenever they were uploaded.
   A device's token reveals no temperature.
2. A device has one owner at a time, and is in at most one room, which is that owner's.
3. A reading stops counting for my room when it goes stale, or its sensor moves or is sold.
4. My main sensor is used whenever it has a reading that counts. Otherwise another one in the room
   is, and a minute is unknown only if none has one.
5. Measured and unknown minutes add up exactly to the period that I asked for.
6. My history is the same whether a device's readings arrive late, twice or out of order, as long as
   it gives one temperature for each moment. If it gives two, the first to arrive stays.
7. Only staff can move a recorded date, and each repair is kept, with who made it and why.

## Other rules
- A reading counts from the start of the minute in which it was taken, for its device's
  `stale_after_minutes` (1 to 1,440). Of a device's readings in one minute, the last stands for it.
- Minutes that haven't begun are unknown.
- Without a main sensor's reading, the one from the latest minute is used. A tie goes to the device
  that the household has owned longer, and then to the one that was recorded first.
- Every placement is a move, even into the same room, so the readings before it stop counting.
- A buyer's device is in no room until they place it.
- A placement or a choice of main sensor replaces any other for the same minute.
- A main sensor has to be owned when it's chosen, and is only preferred while it's in the room.
- A recorded date is from 2000 on, and no later than the end of the current minute.
- A sale can be backdated to any minute after the seller got the device. A former owner can still
  read and place the device for the time that it was theirs.
- A repair can't change the order of a device's owners, or move a placement or a main sensor to a
  time when the household didn't own the device. Repairing a sale leaves placements' dates alone, and
  whatever part of one falls outside its ownership doesn't count.
- The ids of new rooms, placements and main sensors are random numbers of up to 15 digits, so they
  say nothing of other households. Ownerships are numbered in order across the service, which
  settles ties.
- Rooms are listed in the order that they were added.
- Support sees dates and ids, and never a temperature. The operator can make any household's token.
- Both ends of a comfort range are comfortable. Changing it changes reports on the past too.
- Averages and hours are rounded to hundredths, with a tie going to the even one. Unknown minutes
  are in neither.
- An upload rejects, one by one, a reading from before 2000, over 5 minutes ahead, or outside -100
  to 150 °C. Any other for a moment that has a reading is a duplicate, whatever its temperature. A
  batch that's malformed or has over 1,000 readings is refused whole.
- A household can have 500 rooms, 10,000 placements for each time that it owns a device, 10,000
  choices of main sensor for each room, and 100 sales of one device. Readings have no quota, and are
  kept for good.
- Six histories or reports are worked out at a time, and two for one household. One that waits over
  a minute gets 503.
