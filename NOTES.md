# Notes

## Open questions
The brief is silent on these. Each says what the app does today.
- **Does a wedding party pay its own price?** Yes. A block has a rate for each room type that it holds, and nights from general stock cost the room type's price.
- **What if the block is used up on a night?** The guest gets a room from general stock at the usual price, and the clerk sees that before booking.
- **Is a night "unchanged" if the room type changes?** No. It's priced afresh. So is a night that's dropped and later added again.
- **Is there a fee for canceling, or any tax?** No. A price is the sum of its nights, and the app takes no payments.

## Rules that always hold

### Who may do what
- A visitor sees nothing but the sign-in form. Nobody joins without a manager's invitation.
- A clerk sees the whole book, and books, changes and cancels any stay.
- A manager does all that a clerk does. Only a manager changes room types, blocks, the hotel's settings and other people's accounts.

### Rooms
- On every night, the free, blocked and booked rooms of each type add up to its total, and none of them is below zero. That holds when two clerks book at once, and when the manager changes a count or a block.
- A stay has exactly one room on each of its nights, and a canceled stay has none.
- Until its deadline, a block holds every room that it promised and that its party hasn't booked. Only that party's stays get those rooms.
- Once the deadline passes, a block's unbooked rooms are on general sale, and nobody books from it.

### Prices and changes
- Changing a stay keeps the agreed price of its unchanged nights. A new price for a room type or a block never touches a night that's already booked.
- A refused change leaves the stay as it was.
- A stay is saved at the price that the clerk was shown, or not at all.
- A night that has passed is never booked, changed or given back.
- Every change to a stay is recorded under the name of whoever made it, and the record is never rewritten.

## Other rules
- A stay's nights run from its arrival up to the night before its departure. A stay is for one room.
- The hotel's day turns at 4:00 in the morning, in its own time zone, so that someone who walks in after midnight can have that night.
