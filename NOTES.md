# Notes

## Open questions
The brief is silent on these. Each says what the app does today.
- **Does a wedding party pay its own price?** Yes. A block has a rate for each room type that it holds, and nights from general stock cost the room type's price.
- **What if the block is used up on a night?** The guest gets a room from general stock at the usual price, and the clerk sees that before booking.
- **Is a night "unchanged" if the room type changes?** No. It's priced afresh. So is a night that's dropped and later added again.
- **Can a stay join or leave a wedding party later?** No, since its unchanged nights have to keep their price. Cancel it and book again.
- **What about a guest who never comes?** Once the first night has passed, the stay can be shortened but not canceled, so that night stays on the bill.
- **Can a new time zone bring back last night?** Only if nobody had booked that night, so that a new hotel can correct its zone. That night can then be booked, up to today's counts, and a guest who left the day before can be extended into it. Otherwise the manager has to wait until it has passed in the new zone too. She could be made to wait in both cases.
- **Can a new time zone end tonight early?** Yes. If the manager picks one by mistake where it's already tomorrow, tonight's rooms can't be sold, its arrivals can't be canceled, and she can't go back until the night has really passed. It could be refused while anyone has booked tonight, which would also delay a real correction.
- **What if the server's clock is put back past 4:00?** Last night is tonight again. It can be canceled, and if a guest has moved to another room type, their next change prices it afresh. The clerk sees that price first. The book could remember the latest night instead, but then a clock that once ran fast would shut the desk out of real nights.
- **Did a room type exist before it was listed?** Yes. Its count shows on earlier nights too, and one that's removed is gone from those. So listing a new wing raises last month's total on the calendar. It could count from the night that it's listed instead.
- **Can people choose their own names?** Yes, and the history shows the name that they have now. One that's in use is refused, but not one that only looks like it, or that a colleague has given up. Names could be left to the manager instead.
- **Is there a fee for canceling, or any tax?** No. A price is the sum of its nights, and the app takes no payments.

## Rules that always hold

### Who may do what
- A visitor sees nothing but the sign-in form. Nobody joins without a manager's invitation.
- A clerk sees the whole book, and books, changes and cancels any stay.
- A manager does all that a clerk does. Only a manager changes room types, blocks, the hotel's settings and other people's accounts.

### Rooms
- On every night, the free, blocked and booked rooms of each type add up to its total, and none of them is below zero. That holds when two clerks book at once, and when the manager changes a count or a block.
- A room type's total is the count that the manager set. A new count applies from tonight, and earlier nights keep their total.
- A stay has exactly one room on each of its nights, and a canceled stay has none. Its nights from tonight on are in its room type, and so is its last night.
- Until its deadline, a block holds every room that it promised and that its party hasn't booked. Only that party's stays get those rooms.
- Once the deadline passes, a block's unbooked rooms are on general sale, and nobody books from it.

### Prices and changes
- Changing a stay keeps the agreed price of its unchanged nights. A new price for a room type or a block never touches a night that's already booked.
- A refused change leaves the stay as it was.
- A stay is saved at the price that the clerk was shown, or not at all.
- A night that has passed is never booked, changed or given back, and a new time zone never brings back one that was booked.
- Every change to a stay is recorded under the name of whoever made it, and the record is never rewritten. Nobody can take a name that someone else has, even someone who has left.

## Other rules
- A stay's nights run from its arrival up to the night before its departure. A stay is for one room.
- The hotel's day turns at 4:00 in the morning, in its own time zone, so that someone who walks in after midnight can have that night.
- A stay can be changed until the end of its day of departure. Once its first night has passed, its arrival is fixed, and a new room type applies from tonight. A canceled stay can't be brought back.
- A half-made booking is still there after Back or a reload. A half-made change starts over from the stay as it's saved.
- A night that's given up goes back to the block that supplied it, or to general stock if that has been released. A night from general stock doesn't move into a block when the block gets a room back.
- A deadline is a date and a time on the hotel's clock, no later than the day that the party arrives. Changing the time zone doesn't move the moment that it stands for. If that's then after the day of arrival, the block's next edit has to bring it forward.
- A manager can release a block early. She can hold a released block's rooms again by giving it a new deadline, if they're still free.
- A block can't be made smaller than what its party has booked from it, or be deleted once a stay has been booked for its wedding.
- Two room types can't share a name, and one that a stay or a block uses can't be removed.
- The currency is fixed once a stay has been booked.
- A stay has up to 365 nights, a block up to 31, and a room type up to 500 rooms. A block holds up to 15,500 room nights in all. A night costs up to 1,000,000.
- The sample hotel can only be loaded into an empty book, and can't be taken out again.
