# Reviews

## January 8, 2027, at 2c77595
I found three small bugs, all on the page. I found no way to oversell a night, alter an agreed price, lose a saved stay, or see or do what a role doesn't allow.

### What I tried
- **The built server:** a stranger, a clerk who calls a manager's routes, a disabled clerk's open tab, and two managers who demote each other at once. Eight callers raced to book a last room or bring a stay back into it. I repeated a press after a restart, and cut the journal short, which stops the server from starting.
- **Size:** 500 stays of 365 nights, 19,200 short ones, and twelve of the largest blocks falling due while the server was down. No call took over 3 seconds.
- **The page, in Chromium:** dates typed key by key, a slow line, double clicks, Back and reload, and edits that cross a colleague's. Also prices such as "1,250" and "99,50" in English and German, a browser in another time zone, odd names and searches, the years 0 and 9999, and bringing back 365 nights on a phone.
- **Scenes:** lost replies, screens left open past 4:00, and canceling and bringing back around a deadline, a minimum and a full block.

### Bugs, worst first
1. **On a slow line, a date that's typed into the calendar goes to the wrong year.**
   - Input: on January 8, 2027, book both Suites for November 25, 2028. Open Calendar in Chromium, with 250 ms of network latency. Put the cursor in "First night", and type `11252028` with 200 ms between keys. It also happened at 120 and 100 ms, and at 400 and 300 ms, but never when replies were faster than the keys.
   - Right answer: the nights from November 25, 2028, with no Suite free on the first, since that's the date that was typed.
   - What it did: it showed the nights from November 25, **2027**, with 2 Suites free, and gave no message. The field read 11/25/0028, and 11/25/2027 once it was left. The heading does say 2027, but the grid has no year. The booking form took the same keys correctly.
2. **A stay can be saved in a wedding party while the form shows none.**
   - Input: the Lee wedding's block is for March 12 to 14. At 3:55 on March 14, press "Book a guest" on its screen, and leave the form open past 4:00. Then enter March 14 to 15, a Double and a name, and book.
   - Right answer: the stay has the party that the form shows. A stay can't leave a party later, so the only remedy is to cancel it and book again.
   - What it did: "Wedding party" was blank, and nothing on the screen named a wedding. The stay was saved with "Wedding: Lee wedding". Its price was right.
3. **A half-made change doesn't always start over.**
   - Input: on "Extend or change" for January 13 to 16, type January 20 as the departure. Go to Calendar and press Back, and then reload.
   - Right answer: January 16, since NOTES.md says "A half-made change starts over from the stay as it's saved."
   - What it did: January 20 was still there both times, with its price. It did start over when a room type had been picked too, or a colleague had changed the stay. Nothing wrong was saved, so it may be the rule that should change.

### For the owner to decide
NOTES.md allows each of these, but they could hurt. I saw each one.
1. **A wedding guest who's canceled by mistake after the deadline may not come back at all.** Give Summer a minimum of 3, and book the Lee block's two nights, July 9 to 11. On June 2, cancel the stay. Its screen says at once "That stay is too short", though nobody shortened it, the minimum isn't new, and its room is free. A new booking of those nights has the same minimum. The question before canceling gives no warning. Should a stay that was once allowed be held to a minimum again?
2. **With no minimum, that guest comes back outside the block.** The bill says "General stock" where it named the wedding, though the ticket asks for the same wording. The wedding drops to "0 of 4" room nights booked. If the manager then holds its rooms again, it holds both, on top of the guest's.
3. **A wedding's price can go to more rooms than its block has.** With a block of one Double at $80, book and cancel two guests, book a third, and bring the first two back. All three have the wedding's price.
4. **A guest can be turned away by their own wedding's hold.** A wedding guest has general stock because the block was full, and cancels. That room is sold, and the block gets one back. The guest's screen then says "No Double room is free… Held for Lee wedding".
5. **A minimum can be got round by a change of room type.** Summer has a minimum of 7 for Doubles alone. Book a Suite for July 9 only, and change it to a Double. It's saved.
6. **Some mistakes can't be undone.** A week's stay that's canceled at 3:50 on its first night can't be brought back at 4:10. A stay that's moved to a Suite and straight back loses its agreed price, going from $200 to $300 if Doubles have risen to $150.
7. **A clerk can make their work look like the manager's.** They rename themselves "Mаnager", with a Cyrillic а, and their earlier entries then read "Canceled by Mаnager".
