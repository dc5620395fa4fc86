# Notes

## Open questions
- **Must a buyer accept a device?** Today the seller's word is enough. Household ids are random, so
  a seller only knows one that the buyer gave them.
- **What if a seller never records a sale, or names the wrong buyer?** SPEC.md only lets support
  repair dates. Today only the recorded owner can pass a device on, and keeps its readings till then.
- **Who holds a device's token?** Today the operator installs it, and it stays with the device
  through a sale, so that late readings still arrive. A household that got hold of it could upload
  false readings for any date, though it couldn't list the real ones.

## Rules that must always hold
1. My household sees only readings taken while we owned the device, whenever they were uploaded.
2. A device has one owner at a time, and is in at most one room, which is that owner's.
3. A reading stops counting for my room when it goes stale, or its sensor moves or is sold.
4. My main sensor is used whenever it has a reading that counts. Otherwise another one in the room
   is, and a minute is unknown only if none has one.
5. Measured and unknown minutes add up exactly to the period that I asked for.
6. My history is the same whether a device's readings arrive late, twice or out of order.
7. Only support can move a recorded date, and each repair is kept, with who made it and why.
