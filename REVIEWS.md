# Reviews

## 2027-01-07, at a50e411
**No bug found.** All of this was tried on the built program, with Postgres 15.

- **The rules together.** 200 random runs of 90 uploads, placements, main sensors, sales, repairs and
  corrections, among three households and three devices, agreed with a model written for this review.
  That covered ownerships, placements, readings, latest readings, histories and reports.
- **Edges and odd input.** A reading a tenth of a microsecond before a sale, offsets, leap seconds,
  years 0 and 9999, wild exponents, NUL and emoji in names, bad cursors, and a device going silent as
  the minute turned. README.md's two walk-throughs work.
- **Strangers and repeats.** Another household, a device, support, the operator and a replaced token
  got no temperature. One `Idempotency-Key` in two households was kept apart.
- **Callers at once.** 64 devices uploading, 520 rooms racing for a quota of 500, and 60 rounds of
  seven sales, repairs, corrections and placements on one device. None got a 5xx.
- **A kill during uploads.** Every acknowledged batch was kept, none was half stored, and a sale sent
  again under its key got its first reply.
- **Size.** The list of devices took under 10 ms with 525,600 readings, and with 2.7 million. A month's
  history at a reading a second took 3 s, and a year's report on a room with 1,000 sensors took 22 s.

### For the owner to decide
Each was seen, and README.md or NOTES.md allows it, but it could hurt a user.

1. **Recording a missed loan blanks the lender's later history.** Ann has T-1 in her garage from 00:30,
   and it reads 10 at 00:35. Support records missed sales to Bob at 00:10, and back to Ann at 00:20.
   The garage is now unknown at 00:35, though Ann owned T-1 then and that placement is still in her
   list. Moving it to 00:31 gets 409 "The household didn't own the device then", which is untrue.
   Placing it again mends it, but nobody tells her to. A new ownership starts in no room, as the
   ticket asked, yet rule 10 suggests that a placement which still stands should count.
2. **A wrong clock shows one household's temperature to another.** Ann's device uploads 33, dated four
   minutes ahead, and she then sells it. That's Bob's `latest_reading`, and the device isn't silent for
   him. With a slow clock, a reading from after the sale is the seller's `latest_reading`.
3. **Support can show anyone a device's past.** Reassigning Ann's ownership to Cat gave Cat her
   readings, and Ann wasn't told. Reassigning it back left Ann's room unknown, with no placements.
4. **A seller who kept the device's token can add readings for the buyer.** A false 99 became Bob's
   `latest_reading`. No route can correct or remove it, and a second value for a moment is dropped as
   a duplicate.
5. **A mistyped date on a sale gives away the seller's past at once.** Backdating one to a minute after
   Ann got the device showed Bob her readings since then. Only support can undo it.
6. **One unreadable date blocks a whole batch.** A `taken_at` of `0000-00-00T00:00:00Z`, as an unset
   clock may give, or of 30 February gets 400, so a device that keeps sending that batch never gets
   past it. README.md says so of a malformed batch, but rule 9 reads as if it couldn't happen.
7. **A household can undo a cancellation, with nothing in the log.** After support cancelled Ann's
   placement, she recorded it again for the same minute, and her history came back.
8. **A sold device is listed as silent for its seller,** even if it works, so it looks like a flat
   battery to a client that ignores `ends_at`. This is NOTES.md's first open question.

## 2027-01-07, at 451bf29
**One bug found, of speed alone.** No answer was wrong, and nothing was lost. This review looked where
the last one didn't, on the built program with Postgres 15.

### The bug
1. **Paging through a device's readings takes minutes, since each page is slower than the last.**
   - **Input.** A household has owned a device since 2025-01-01T00:00:00Z, and never sold it. It
     uploads a reading for every 10 seconds of 2025, which is 3,153,600, or as many as six years at one
     a minute. The household gets `/devices/:id/readings`, and follows `next` to the end.
   - **The right answer** is those 3,154 pages in seconds. Getting the first page 3,154 times takes 7 s,
     and the year's report takes 2.5 s. Readings have no quota and are kept for good, and this is the only
     way to get them out. README.md only warns of a wait for a device that was bought back.
   - **What it did.** It gave every reading, but took 127 s. The first page took 2 ms, the middle one
     34 ms and the last about 120 ms, even with `limit=1`. So the total grows about as the square of
     the readings: a year at one a minute took 4 s. It was the same in two databases, each just after
     `vacuum analyze`. Straight after the upload, with no `analyze`, those two took 162 s and 39 s.

### Tried, with no bug found
- **Two copies of the server.** One batch sent by 16 callers at once was added once. One device's backlog
  from 16 callers, and 16 callers correcting different devices, all succeeded. One `Idempotency-Key` sent
  to both made one room, and a token that one copy replaced was refused by the other.
- **The database.** Three other time zones and date styles changed no answer, over a night when the
  clocks go back. Connections that were cut during uploads gave 503s, and no batch was lost or half stored.
- **Upgrade and restore.** Data from the first finished build (ccd44ee) gave the same answers in this
  one, and again after `pg_dump` and a restore. Corrections worked after each.
- **Long reads.** A missed sale recorded during a year's report didn't split it. Forty callers that hung
  up didn't hold up the next. A month's history from 80 sensors, each reading once a minute, took 3 s.
- **A large service.** With 50,000 households and 500,000 placements, a run of sales, repairs,
  corrections and reads took about a tenth of a second.
- **Odd input.** Paging through readings a microsecond apart, a cursor from another list or household,
  one key on two corrections, odd `PATCH`es of a room, huge ids, and odd serials in a search.

### For the owner to decide
These follow the eight above. Each was seen, and README.md or NOTES.md allows it.

9. **A main sensor that was never the household's still displaces the real one.** Ann's main sensor is
   T-1, and T-3 from 00:10. Support reassigns all of T-3's time to Bob. From 00:11 her room shows the
   spare T-2's 30, and not T-1's 20, since her choice of T-3 stays. Support has to cancel that too,
   and nothing tells them so.
10. **A household can't get rid of a device that it never wanted.** Anyone who has its id, such as a past
    seller, can give it one. That shows as silent in its list, and is still there after it's passed on.
    Only support can remove it.
11. **A failed measurement blocks its whole batch unless it's a number or a null.** One reading with no
    `celsius`, or with `"NaN"` or `""`, gets the batch a 400, and so does an extra field such as `battery`.
    As in 6, a device that keeps sending that batch never gets past it.
