# Reviews

## 2027-01-07, at a50e411
**No bug found.** All of this was tried on the built program, with Postgres 15.

- **The rules together.** 200 random runs of 90 uploads, placements, main sensors, sales, repairs and
  corrections, among three households and three devices, agreed with a model written for this review.
  That covered ownerships, placements, readings, latest readings, histories and reports.
- **Edges and odd input.** A reading a tenth of a microsecond before a sale, offsets, leap seconds,
  years 0 and 9999, wild exponents, NUL and emoji in names, bad cursors, and a device going silent as
  the minute turned. README.md's two walk-throughs work.
- **Strangers and repeats.** Another household, a device, support, the operator and a replaced token
  got no temperature. One `Idempotency-Key` in two households was kept apart.
- **Callers at once.** 64 devices uploading, 520 rooms racing for a quota of 500, and 60 rounds of
  seven sales, repairs, corrections and placements on one device. None got a 5xx.
- **A kill during uploads.** Every acknowledged batch was kept, none was half stored, and a sale sent
  again under its key got its first reply.
- **Size.** The list of devices took under 10 ms with 525,600 readings, and with 2.7 million. A month's
  history at a reading a second took 3 s, and a year's report on a room with 1,000 sensors took 22 s.

### For the owner to decide
Each was seen, and README.md or NOTES.md allows it, but it could hurt a user.

1. **Recording a missed loan blanks the lender's later history.** Ann has T-1 in her garage from 00:30,
   and it reads 10 at 00:35. Support records missed sales to Bob at 00:10, and back to Ann at 00:20.
   The garage is now unknown at 00:35, though Ann owned T-1 then and that placement is still in her
   list. Moving it to 00:31 gets 409 "The household didn't own the device then", which is untrue.
   Placing it again mends it, but nobody tells her to. A new ownership starts in no room, as the
   ticket asked, yet rule 10 suggests that a placement which still stands should count.
2. **A wrong clock shows one household's temperature to another.** Ann's device uploads 33, dated four
   minutes ahead, and she then sells it. That's Bob's `latest_reading`, and the device isn't silent for
   him. With a slow clock, a reading from after the sale is the seller's `latest_reading`.
3. **Support can show anyone a device's past.** Reassigning Ann's ownership to Cat gave Cat her
   readings, and Ann wasn't told. Reassigning it back left Ann's room unknown, with no placements.
4. **A seller who kept the device's token can add readings for the buyer.** A false 99 became Bob's
   `latest_reading`. No route can correct or remove it, and a second value for a moment is dropped as
   a duplicate.
5. **A mistyped date on a sale gives away the seller's past at once.** Backdating one to a minute after
   Ann got the device showed Bob her readings since then. Only support can undo it.
6. **One unreadable date blocks a whole batch.** A `taken_at` of `0000-00-00T00:00:00Z`, as an unset
   clock may give, or of 30 February gets 400, so a device that keeps sending that batch never gets
   past it. README.md says so of a malformed batch, but rule 9 reads as if it couldn't happen.
7. **A household can undo a cancellation, with nothing in the log.** After support cancelled Ann's
   placement, she recorded it again for the same minute, and her history came back.
8. **A sold device is listed as silent for its seller,** even if it works, so it looks like a flat
   battery to a client that ignores `ends_at`. This is NOTES.md's first open question.
