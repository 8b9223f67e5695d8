# Notes

## Open questions
Each says what the app does today.
- **Should the manager's forms also give a reason before she presses?** They don't, whether they've just been opened or were left open. A deadline that has passed, a count that's too low, a new currency once there's a stay, and removing a room type that's in use are each refused when she presses.
- **What of an older invitation, if a manager was disabled or demoted before the app kept senders?** It works until the next manager is, since nothing says who sent it. README.md says to look through People.

## Rules that always hold

### Who may do what
- A visitor sees nothing but the sign-in form. Nobody joins without a manager's invitation.
- An invitation lets nobody in once its sender has been disabled or made a clerk. Its sender is the manager who sent it last.
- A clerk sees the whole book, seasons included, and books, changes, cancels and brings back any stay.
- A manager does all that a clerk does. Only a manager changes room types, seasons, blocks, the hotel's settings and other people's accounts.

### Rooms
- On every night, the free, blocked and booked rooms of each type add up to its total, and none of them is below zero. That holds when two clerks book at once, and when the manager changes a count or a block.
- A room type's total is the count that the manager set. A new count applies from tonight, and earlier nights keep their total.
- A stay has exactly one room on each of its nights, and a canceled stay has none. Its nights from tonight on are in its room type, and so is its last night.
- Until its deadline, a block holds every room that it promised and that its party hasn't booked. Only that party's stays get those rooms.
- Once the deadline passes, a block's unbooked rooms are on general sale, and nobody books from it.

### Prices and changes
- Each room type has exactly one general price on each night, whatever order the seasons were entered in. The calendar, Today, a quote and a newly booked night agree on it. A night that's brought back has its agreed price instead.
- Two seasons that price the same room type share a night only if one lies wholly within the other and is shorter.
- Changing a stay keeps the agreed price of its unchanged nights, and their wording. Nothing done to a room type's prices, a season or a block alters a night that's already booked.
- A stay that's brought back has the same nights, at the same prices and with the same wording, as when it was last canceled. It keeps its number, guest, wedding and room type.
- However many clerks press at once, a stay comes back once. One that can't be brought back stays canceled.
- No booking, change or bringing back gets past a minimum that applies to it, even one that was set while the clerk's form was open.
- A minimum never keeps a wedding guest from coming back for nights that are all within their wedding's dates.
- A refused change leaves the stay as it was.
- A stay is saved at the price that the clerk was shown, or not at all.
- No screen that's in touch with the server goes on offering what can no longer be saved. The reason takes the offer's place, as if the screen had just been opened, and what was typed stays.
- A night that has passed is never booked, changed or given back, and a new time zone never brings back one that was booked.
- Every change to a stay is recorded under the name of whoever made it, and the record is never rewritten. Nobody can take a name that someone else has, even someone who has left.

## Other rules

### Invitations
- Disabling a manager, or making her a clerk, ends for good each of her invitations that hasn't been accepted. It leaves People, and neither its link nor "Forgot your password?" works. The address can be invited afresh. Accounts that were accepted stay.
- An invitation from before the app kept senders ends when any manager is disabled or made a clerk, unless it has been sent again since. Someone who is only invited as a manager doesn't count as one for that.

### A night's price
- A new night from general stock is priced by the shortest season that covers it for that room type, or else by the room type. That gives its weekend price on Friday and Saturday if it has one, and otherwise its nightly price. A blank weekend price is none, and 0 is a price.
- A block has a rate for each room type that it holds, and a night from it costs that in any season. If the block is used up on a night, the guest gets a room from general stock, and the clerk sees that before booking.
- Quotes and bills say beside each night which season priced it, and whether at a weekend price. A night that was booked before the app had seasons says neither.
- A night is priced afresh if its room type changes, or if it's dropped and later added again.
- A price is the sum of its nights. There's no tax and no fee for canceling, and the app takes no payments.
- The calendar shows the seasons, and the general prices from tonight on. Today shows tonight's.

### Seasons and minimum stays
- A season has a name, a first and a last night, a minimum stay, and prices for one or more room types. It doesn't affect the others. The manager can add, edit or delete one at any time.
- Two seasons can share a name, so that each year can have its Summer. A refused overlap gives the other season's name, and its first and last nights with their years.
- Renaming a season stops a booking that's half made for one press, as a new price does, since the wording is part of what's agreed.
- A night has only the minimum of the season that prices it, so a regatta with a minimum of 1 lifts the summer's 7 on its nights.
- A minimum applies through each date that a booking or a change adds to a stay, if that's after tonight, comes from general stock and is priced by the season. All the stay's nights count toward it, including past ones and those from a block.
- So a minimum never stops a walk-in for tonight alone, shortening, canceling, or a new room type on the same dates, and a new one leaves booked stays alone.
- An offer that's too short names the season and its minimum, the longest if there are several. If a night has no room, it says that instead.

### Stays
- A stay's nights run from its arrival up to the night before its departure. A stay is for one room.
- The hotel's day turns at 4:00 in the morning, in its own time zone, so that someone who walks in after midnight can have that night.
- A stay can be changed until the end of its day of departure. Once its first night has passed, its arrival is fixed, and a new room type applies from tonight. An open form then goes back to the saved arrival, and keeps the rest.
- If a guest never comes, their first night stays on the bill once it has passed, since the stay can then be shortened but not canceled.
- A stay can't join or leave a wedding party later. Cancel it and book again.
- An offer says "Held" in place of "Sold out" if every night that lacks a room has one of that type held. It names each wedding that holds one on those nights, with its deadline.
- A half-made booking is still there after Back or a reload. A half-made change may be too, but it starts over when the saved stay changes.

### Bringing back a canceled stay
- The clerk is shown the nights and the total, and is asked first. The history says "Brought back", and from then on it's an ordinary stay.
- A night from a block goes back into it if that's open and holds such a room, and otherwise needs a free room. It then comes from general stock, and the bill says so, but it keeps the wedding's price that was agreed. A night from general stock always needs a free room.
- Its nights within its own wedding's dates, as the block has them now, bring no minimum, whichever stock supplies them. Its other nights do, as in a new booking. So a stay that was shortened below one, or booked before one was set, may stay canceled unless the manager lowers it.
- A stay comes back with all its nights or not at all. Once its first night has passed, the guest needs a new booking for the rest.
- A stay can't be brought back if its first night has passed, if a night has no room for it, or if it's too short for a minimum. Nor can one that was canceled before the app kept their prices. Its screen says why, in place of the button.
- A press that was made before the stay was last brought back does nothing, so a screen that's behind can't undo a colleague's canceling or bringing back.

### Blocks and room types
- A night that's given up goes back to the block that supplied it, or to general stock if that has been released. A night from general stock doesn't move into a block when the block gets a room back.
- A deadline is a date and a time on the hotel's clock, no later than the day that the party arrives. Changing the time zone doesn't move the moment that it stands for. If that's then after the day of arrival, the block's next edit has to bring it forward.
- A manager can release a block early. She can hold a released block's rooms again by giving it a new deadline, if they're still free.
- A block can't be made smaller than what its party has booked from it, or be deleted once a stay has been booked for its wedding.
- Two room types can't share a name, and one that a stay or a block uses, or that a season prices, can't be removed.
- A room type's count also shows on the nights before it was listed, and one that's removed is gone from those. So listing a new wing raises last month's total on the calendar.

### Screens
- Seasons, Rooms and Stays show each row as a card where a table wouldn't fit, as on a phone or an upright tablet.
- "Time zone" lists the zones whose names contain what's typed, in capitals or not, and with a space or an underscore. If there are none, it says so.

### Limits
- The currency is fixed once a stay has been booked.
- A stay has up to 365 nights, a block up to 31, a season up to 366, and a room type up to 500 rooms. A minimum stay is 1 to 14 nights. A block holds up to 15,500 room nights in all. A night costs up to 1,000,000.
- The sample hotel can only be loaded into an empty book, and can't be taken out again.
- A new time zone brings back last night only if nobody had booked it. That night can then be booked, up to today's counts, and a guest who left the day before can be extended into it. Otherwise the manager has to wait until it has passed in the new zone too.
- A new time zone where it's already tomorrow ends tonight early. Tonight's rooms then can't be sold, and its arrivals can't be canceled. If anyone had booked it, the manager can't go back until it has really passed.
- If the server's clock is put back past 4:00, last night is tonight again. It can be canceled, and if a guest has moved to another room type, their next change prices it afresh. The clerk sees that price first. If such a stay is canceled instead, it can't be brought back, since its nights were in two room types.
- People choose their own names, and the history shows the name that they have now. One that's in use is refused, but not one that only looks like it, or that a colleague has given up.
