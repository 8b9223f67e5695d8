# Reviews

## January 8, 2027, at 2c77595
I found three small bugs, all on the page. I found no way to oversell a night, alter an agreed price, lose a saved stay, or see or do what a role doesn't allow.

### What I tried
- **The built server:** a stranger, a clerk who calls a manager's routes, a disabled clerk's open tab, and two managers who demote each other at once. Eight callers raced to book a last room or bring a stay back into it. I repeated a press after a restart, and cut the journal short, which stops the server from starting.
- **Size:** 500 stays of 365 nights, 19,200 short ones, and twelve of the largest blocks falling due while the server was down. No call took over 3 seconds.
- **The page, in Chromium:** dates typed key by key, a slow line, double clicks, Back and reload, and edits that cross a colleague's. Also prices such as "1,250" and "99,50" in English and German, a browser in another time zone, odd names and searches, the years 0 and 9999, and bringing back 365 nights on a phone.
- **Scenes:** lost replies, screens left open past 4:00, and canceling and bringing back around a deadline, a minimum and a full block.

### Bugs, worst first
1. **On a slow line, a date that's typed into the calendar goes to the wrong year.**
   - Input: on January 8, 2027, book both Suites for November 25, 2028. Open Calendar in Chromium, with 250 ms of network latency. Put the cursor in "First night", and type `11252028` with 200 ms between keys. It also happened at 120 and 100 ms, and at 400 and 300 ms, but never when replies were faster than the keys.
   - Right answer: the nights from November 25, 2028, with no Suite free on the first, since that's the date that was typed.
   - What it did: it showed the nights from November 25, **2027**, with 2 Suites free, and gave no message. The field read 11/25/0028, and 11/25/2027 once it was left. The heading does say 2027, but the grid has no year. The booking form took the same keys correctly.
2. **A stay can be saved in a wedding party while the form shows none.**
   - Input: the Lee wedding's block is for March 12 to 14. At 3:55 on March 14, press "Book a guest" on its screen, and leave the form open past 4:00. Then enter March 14 to 15, a Double and a name, and book.
   - Right answer: the stay has the party that the form shows. A stay can't leave a party later, so the only remedy is to cancel it and book again.
   - What it did: "Wedding party" was blank, and nothing on the screen named a wedding. The stay was saved with "Wedding: Lee wedding". Its price was right.
3. **A half-made change doesn't always start over.**
   - Input: on "Extend or change" for January 13 to 16, type January 20 as the departure. Go to Calendar and press Back, and then reload.
   - Right answer: January 16, since NOTES.md says "A half-made change starts over from the stay as it's saved."
   - What it did: January 20 was still there both times, with its price. It did start over when a room type had been picked too, or a colleague had changed the stay. Nothing wrong was saved, so it may be the rule that should change.

### For the owner to decide
NOTES.md allows each of these, but they could hurt. I saw each one.
1. **A wedding guest who's canceled by mistake after the deadline may not come back at all.** Give Summer a minimum of 3, and book the Lee block's two nights, July 9 to 11. On June 2, cancel the stay. Its screen says at once "That stay is too short", though nobody shortened it, the minimum isn't new, and its room is free. A new booking of those nights has the same minimum. The question before canceling gives no warning. Should a stay that was once allowed be held to a minimum again?
2. **With no minimum, that guest comes back outside the block.** The bill says "General stock" where it named the wedding, though the ticket asks for the same wording. The wedding drops to "0 of 4" room nights booked. If the manager then holds its rooms again, it holds both, on top of the guest's.
3. **A wedding's price can go to more rooms than its block has.** With a block of one Double at $80, book and cancel two guests, book a third, and bring the first two back. All three have the wedding's price.
4. **A guest can be turned away by their own wedding's hold.** A wedding guest has general stock because the block was full, and cancels. That room is sold, and the block gets one back. The guest's screen then says "No Double room is free… Held for Lee wedding".
5. **A minimum can be got round by a change of room type.** Summer has a minimum of 7 for Doubles alone. Book a Suite for July 9 only, and change it to a Double. It's saved.
6. **Some mistakes can't be undone.** A week's stay that's canceled at 3:50 on its first night can't be brought back at 4:10. A stay that's moved to a Suite and straight back loses its agreed price, going from $200 to $300 if Doubles have risen to $150.
7. **A clerk can make their work look like the manager's.** They rename themselves "Mаnager", with a Cyrillic а, and their earlier entries then read "Canceled by Mаnager".

## January 8, 2027, second review, at ba1ebe8
I found four more small bugs, all on the page. None loses a stay, oversells a night or alters a price. I didn't try the first review's bugs again.

### What I tried
- **Accounts:** invitations that are repeated, withdrawn, disabled or sent while the mail relay is down, links that are used twice, a new password with other sessions open, and restarts after the first manager is demoted or disabled.
- **Running it:** a book saved by the release at e4ebb18, going back to that release (which refuses to start, and loses nothing), two servers on one folder, and DATA_THERE. I couldn't try out/backup, since `stet deploy docker` needs a tool that this copy of Stet lacks.
- **Crashes:** six callers made about 2,800 changes, at prices with cents and with deadlines seconds away, while I killed the server ten times. No confirmed booking was lost, and the bills, the history, the calendar, Today and the weddings all agreed.
- **The page, in Chromium:** Settings, People, the list of stays, abandoned forms, Back with a question open, nonsense addresses, eight windows through a restart, a session that ends mid-form, replies lost for 45 seconds, printing, and long words on a phone.
- **Scenes:** open screens whose offer stops being valid, a move to another room type mid-stay, and the history's order after the clock is put back.

### Bugs, worst first
1. **Typing in "Time zone" doesn't search the list.**
   - Input: in Settings, replace "UTC" with `New York`, or with `America/New`.
   - Right answer: the list narrows, or moves, to America/New York. It's a field to type in, and the first thing that a new manager is told to set.
   - What it did: it went on showing all 598 zones from Africa/Abidjan, with New York 171st. Save said "Choose one of the options." Down and Enter picked **Africa/Abidjan**, which Save then stored. She has to scroll, or type all of `America/New York`.
2. **A canceled stay's screen keeps "Bring back" once the stay can't come back.**
   - Input: book March 1 to 4, and cancel it. Open its screen at 3:55 on March 2, and leave it open.
   - Right answer: from 4:00, "It can't be brought back. Its first night has already passed." NOTES.md says "Its screen says why, in place of the button."
   - What it did: the reason came as a notice to dismiss, and the button was still there five hours later. It showed the three nights and $300, and asked. Only "Bring it back" was refused. A reload put it right.
3. **The forms to book and to change keep an offer that's no longer true.**
   - Input: with one Suite, open a booking for March 1 to 4 at 3:55 on March 2, and pick the Suite. At 4:05, a colleague books it for March 2 to 4. Or at 3:55 open "Extend or change" on a Double for March 1 to 4, type March 2 as its arrival, and wait until 4:05.
   - Right answer: the reason in place of the offer, as when such a date is typed. README.md says that every screen follows the other clerks' work.
   - What it did: beside a notice about the arrival, the booking form still offered the sold Suite for $750, with "Book this stay". The change form still showed March 1 as "Given up", for "$100.00 less", though saving was refused. It also **locked Arrival at March 2**, so that "One more night" got "its arrival can't change". The clerk has to reload or leave the form.
4. **A printed calendar loses its last four nights.**
   - Input: print Calendar from Chromium, on upright Letter paper.
   - Right answer: all 14 nights that its heading names.
   - What it did: under "The nights of Jan 8 – Jan 21, 2027", it printed January 8 to 17 and a scroll bar, with no second page.

### For the owner to decide
No rule forbids these, but they could hurt. I saw each one.
1. **A manager who's disabled can get back in.** Before she leaves, she invites a second address of her own as a manager, under any name. Her link still works once she's disabled, and an invitation lasts a week. People lists it, but not who sent it. Should disabling someone end their invitations?
2. **A phone number is only found with its own punctuation.** `5550142` doesn't find 555-0142, and `555-010-1234` doesn't find (555) 010-1234, though Stays offers a search by phone. Nor do `Stay 1001` and `#1001` find stay 1001. The clerk may then book the guest again.
3. **A guest's details can be overwritten for good.** Any clerk can put another name and phone on a stay. The history says "Guest's details edited" and by whom, but not what they were, and the old name finds nothing.
4. **A clerk's own booking can look like a sold-out night.** Book the last room while replies are lost for 45 seconds. It's saved, and the form then says that no such room is free, and to try another type. A notice does say "This may or may not have been saved", but taking the form's advice gives the guest two stays.
5. **A minimum can be got round by shortening, and then blocks a longer stay.** With a minimum of 7, book May 3 to 10, and at once change it to May 8 alone. That's saved. Adding May 9 is then refused as too short.
6. **A released wedding's name or note can't be corrected** without a new deadline, which takes its rooms off sale again. Saving just a new phone number gets "That deadline has already passed."
