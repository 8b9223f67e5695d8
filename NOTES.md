# Notes

There are no open questions.

## Rules that always hold

### Who may do what
- A visitor sees nothing but the sign-in form, and nobody joins without a manager's invitation.
- A clerk sees the whole book, and books, changes, cancels and brings back any stay. A manager does all that too, and only a manager changes room types, seasons, blocks, the hotel's settings and other people's accounts.
- An invitation lets nobody in once the manager who sent it last has been disabled or made a clerk.
- Every change to a stay is recorded under the name of whoever made it, and the record is never rewritten. Nobody can take a name that someone else has, even someone who has left.

### Rooms
- On every night, the free, blocked and booked rooms of each type add up to its total, and none of them is below zero, whoever acts at once.
- A room type's total is the count that the manager set. A new count applies from tonight, and earlier nights keep their total.
- A stay has exactly one room on each of its nights, and a canceled stay has none. Its nights from tonight on are in its room type, and so is its last night.
- Until its deadline, a block holds every room that it promised and that its party hasn't booked, and only that party gets them. After it, they're on general sale, and nobody books from the block.
- A night that has passed is never booked, changed or given back, and a new time zone never brings back one that was booked.

### Prices and changes
- Each room type has exactly one general price on each night, whatever order the seasons were entered in. The calendar, Today, a quote and a newly booked night agree on it.
- Two seasons that price the same room type share a night only if one lies wholly within the other and is shorter.
- A night keeps its agreed price and wording for as long as its stay has it in that room type, whatever is done to the stay, the prices, a season or a block.
- A stay is saved at the price that the clerk was shown, or not at all. A refusal leaves it as it was.
- A canceled stay comes back whole or not at all, with its number, guest, wedding and room type, and with the nights, prices and wording that it had when it was last canceled. It comes back once, however many clerks press.
- No booking, change or bringing back gets past a minimum that applies to it, even one that was set while the form was open. No minimum keeps a guest from coming back for nights that are all within their wedding's dates.
- No screen that's in touch with the server goes on offering what can no longer be saved. The reason takes the offer's place, as if the screen had just been opened, and what was typed stays. The manager's forms give their reason when she presses, whether or not they were left open.

## Other rules

### Invitations and names
- An invitation that has ended leaves People, and neither its link nor "Forgot your password?" works, even if its sender returns. The address can be invited afresh.
- An invitation from before the app kept senders works until the next time that any manager is disabled or made a clerk, unless it's sent again. Someone who is only invited as a manager doesn't count as one for that.
- People choose their own names, and the history shows the name that they have now. A name that only looks like another, or that a colleague has given up, is allowed.

### Prices
- A blank weekend price is none, and 0 is a price. A season with none charges its nightly price on Friday and Saturday too.
- A block has a rate for each room type that it holds, and a night from it costs that in any season.
- A night is priced afresh if its room type changes, or if it's dropped and later added again.
- A price is the sum of its nights. There's no tax and no fee for canceling, and the app takes no payments.
- A bill names each night's room type and wedding as they're called now. The history keeps the room type's name as it was.
- Renaming a season stops a half-made booking for one press, as a new price does, since the wording is part of what's agreed.

### Seasons and minimum stays
- A season has a name, a first and a last night, a minimum stay, and prices for one or more room types. The manager can add, edit or delete one at any time.
- Two seasons can share a name, so that each year can have its Summer. A refused overlap gives the other season's name, and its first and last nights with their years.
- A night brings a minimum if it's after tonight, comes from general stock, and is on a date that the stay didn't have. When a stay is brought back, that's each of its dates outside its wedding's, as the block has them now. So no minimum stops a walk-in for tonight alone, shortening, canceling or a new room type on the same dates, but one can keep a short stay canceled.
- The minimum is that of the season that prices the night, so a regatta with a minimum of 1 lifts the summer's 7. All the stay's nights count toward it, including past ones and those from a block.

### Stays
- A stay is for one room, from its arrival up to the night before its departure.
- The hotel's day turns at 4:00 in the morning, in its own time zone, so that someone who walks in after midnight can have that night.
- A stay can be changed until the end of its day of departure. Once its first night has passed, it can be shortened but not canceled, even if the guest never came. Its arrival is then fixed, and a new room type applies from tonight. An open form goes back to the saved arrival, and keeps the rest.
- A stay can't join or leave a wedding party later. Cancel it and book again.
- A quote that lacks a room says "Held" if every such night has one of that type held, and names each of those weddings, soonest deadline first. Otherwise it says "Sold out". Only a quote that has all its rooms says "Too short", with the longest minimum and its season.
- A half-made booking is still there after Back or a reload. A half-made change may be too, but it starts over when the saved stay changes.

### Bringing back a canceled stay
- The clerk is shown the nights and the total, and is asked first. The history says "Brought back".
- A night from a block goes back into it if that's open and holds such a room. Any other night needs a free room, and the bill then says that it's from general stock, at the price that was agreed.
- A stay can't come back if its first night has passed, if a night has no room, if it's too short for a minimum, if its nights were in two room types, or if it was canceled before the app kept prices. Its screen says why, in place of the button.
- A press that was made before the stay was last brought back does nothing, so a screen that's behind can't undo a colleague's canceling or bringing back.

### Blocks and room types
- A night that's given up goes back to the block that supplied it, or to general stock if that has been released. A night from general stock doesn't move into a block when the block gets a room back.
- A deadline is a date and a time on the hotel's clock, no later than the day that the party arrives. Changing the time zone doesn't move the moment that it stands for. If that's then after the day of arrival, the block's next edit has to bring it forward.
- A manager can release a block early. She can hold a released block's rooms again by giving it a new deadline, if they're still free.
- A block can't be made smaller than what its party has booked from it, or be deleted once a stay has been booked for its wedding.
- A guest can be booked for a wedding until its last night has passed. Weddings lists it as coming through its day of departure.
- Two room types can't share a name, and one that a stay or a block uses, or that a season prices, can't be removed.
- A room type's count also shows on the nights before it was listed, and one that's removed is gone from those. So listing a new wing raises last month's total on the calendar.

### Screens
- The calendar shows the seasons, and the general prices from tonight on. Today shows tonight's prices, and the next three deadlines.
- Seasons, Rooms and Stays show each row as a card where a table wouldn't fit, as on a phone or an upright tablet.
- "Time zone" lists the zones whose names contain what's typed, in capitals or not, and with a space or an underscore. If there are none, it says so.

### Sizes, settings and the clock
- A stay has up to 365 nights, a block up to 31, a season up to 366, and a room type up to 500 rooms. A minimum stay is 1 to 14 nights, and a night costs up to 1,000,000.
- The sample hotel can only be loaded into an empty book, and can't be taken out again.
- A new time zone can bring back last night if nobody had booked it. That night can then be booked, up to today's counts, and a guest who left the day before can be extended into it. Otherwise the manager has to wait until it has passed in the new zone too.
- A new time zone where it's already tomorrow ends tonight early. Tonight's rooms then can't be sold, and its arrivals can't be canceled. If anyone had booked it, the manager can't go back until it has really passed.
- If the server's clock is put back past 4:00, last night is tonight again, and can be canceled. If a guest has moved to another room type, their next change prices it afresh, and the clerk sees that price first.

## Known limits
- A calendar that's printed upright loses its last four nights.
- A booking form that's left open past a wedding's last night shows no party, but saves the stay in it.
- A phone number is only found with its own punctuation, and "#1001" doesn't find stay 1001.
- The history doesn't keep a guest's earlier details.
- If replies are lost, a clerk's own booking of the last room can look like a sold-out night.
- Bringing stays back can give a wedding's price to more rooms than its block has.
- A released block's name or note can't be edited without a new deadline.
