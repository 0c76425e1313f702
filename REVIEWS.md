# Reviews

Bugs 2 to 5, 9 and 10 are still open. Bugs 1 and 6 to 8 are fixed, as are the second review's gaps about a second tap and about a late loan. The owner has settled that a lost spare can't be removed.

## 2027-01-09, of commit f302b6b

I read the server and the page, played scenes on the real page, and looked at phone-sized screens in Chromium. Against the built server I tried a stranger, a reporter making a keeper's calls, repeats, races, a kill and restart, a data file cut short, odd names and numbers, and the 8 o'clock mail with 154 accounts and a full diary. I also made 12,000 random calls as five people. Nothing that I tried lent or marked a held card, overlapped two bookings, showed a note to the wrong person or gave a 500.

### Bugs, worst first
Each starts on a Monday morning with the starter stock.

**1. A card that has an envelope is sent to the wiping tray, and nobody is asked to get it out again.**
- Input: Ann has Heron with card 1. The keeper checks it in, and her screen says "Put card 1 in envelope 1". While that's open, Ann confirms envelope 1 as copied. Later she presses "Wait, keep it".
- Right: the card stays in envelope 1 throughout. NOTES.md says that a card goes in its envelope if it has one, and that a keeper is asked to move a held card that's in the tray.
- Seen: when Ann confirms, the keeper's screen changes to "Put card 1 in the wiping tray". After the take-back, Cards has no "Taken back" request, and says "Envelope 1, with card 1". So if she did as she was told, an only copy lies in the tray with no warning. Ann gets the same instruction on her own: return with "Yes, keep it safe", go to Today, confirm the envelope, and press the browser's Back.

**2. Giving up on a lost card removes one that has turned up, or its replacement.**
- Input: card 6 is lost. A keeper presses Remove on Stock, and is asked "Do this if you've given up on it". Meanwhile a second keeper says that it turned up, and puts it in Wren. The first presses "Remove it". It's the same if her screen was offline, or if the second keeper removed the lost card and added a new card 6.
- Right: refused, as "Report lost" and "It turned up" are from an old screen. The ticket's Remove is for giving up on a lost card, and this one isn't lost.
- Seen: the good card 6 is removed from the stock with no warning, though it's in Wren. The clear cards are 1 to 5, and the number is free for a second card 6.

**3. A pick-up and a take-over are accepted from a screen that's out of date.**
- Input: Ann has booked Heron for this morning, and again from this afternoon through Tuesday. Her pick-up screen says "Due back tomorrow by midnight". While her phone has no signal, a keeper cancels the second booking. Ann presses "I'm taking it", and the signal returns.
- Input: Bo has "Take over from ann" open. Ann offers Heron to Cy instead, who takes it and offers it to Bo. Bo's screen still says "from ann", and he presses "It's in my hands".
- Right: both are refused. NOTES.md says so if the holder or the due time that the screen showed has changed.
- Seen: both are accepted. Ann gets "Happy recording!" with a loan that's due today by noon, and Bo is logged as taking it over from Cy.

**4. A reporter can take a name that looks exactly like another's.**
- Input: with a reporter called "bo", one person renames herself to "bo" followed by U+2800 (a blank), and another to U+202E (right-to-left override) followed by "ob".
- Right: both are refused. NOTES.md says that no two people share a name, and that invisible characters don't make one different.
- Seen: both are saved. In Chromium, "Who is taking it?" lists three identical "bo"s, so a kit can be offered to the wrong person.

**5. An item that's out of service can be booked, by extending its loan.**
- Input: Ann has Heron for Monday, and has booked it for Wednesday. The keeper takes it out of service. Ann keeps it longer, through Friday morning.
- Right: no new booking is made. NOTES.md says that such an item can't be booked.
- Seen: she gets a new booking of Heron from Thursday morning to Friday morning, and the extension screen doesn't mention that it's out of service.

### Known gaps, for the owner to decide
README.md or NOTES.md allows each of these. I tried them, and they could hurt someone.
- **A card that's lost from the box always turns up clear.** Say Ann takes card 6 and records on it before telling the app, and the keeper reports it missing. Ann is then refused it, and isn't told to keep it, as other refusals tell her. "It turned up" says to put it in the box, without asking whether anything is on it, and Bo can borrow it at once.
- **A lost spare can never be removed,** and its carrier has no way to say that it was unused.
- **A card that's held for someone who has left stays held.** "Ask ann to copy it" still works once she's disabled, and shows "Last asked for today", but no mail is sent. Her bookings stay too, until a keeper cancels them.
- **"There should be a clear card for you" can turn into none.** With six clear cards, Ann is told that for Tuesday morning. Two people who are booked after her pick up on Monday, with four spares between them, and none is left. Her screen does then warn her.

## 2027-01-09, a second review, of commit a3da645

The code hasn't changed since the first review, so I looked where that didn't. With the built server and Chromium, I changed the record under half-filled forms, and tried second taps, a slow network, Back after signing out, a session that ends mid-note, and screens from 360 to 1,280 pixels wide. I upgraded from the data of four earlier commits, and tried a mail relay that defers or refuses one person, odd addresses, two keepers demoting each other at once, changes of ADMIN_EMAIL and several time zones. In scenes I left screens open overnight, and followed the 8 o'clock mail through a change of the clocks and a three-day outage. The upgrades lost nothing, and I found no note in the browser's storage or the server's log. I couldn't try `stet deploy docker` or out/backup, since their tools weren't installed.

### Bugs, worst first
These are numbered on from the first review's, which are still open. Each starts on a morning with the starter stock.

**6. A kit is offered to someone other than the person who was chosen.**
- Input: Ann has Heron for this morning, with card 1 and spare 2, and Bo has booked it for this evening. On "Pass it on" she types "B" and taps Bo. She scrolls down, answers about her card and ticks the spare. Meanwhile Cy books Heron for this afternoon. She presses "Offer it to them".
- Right: it's offered to Bo, whom she chose, or she's stopped and told why. NOTES.md says that a carried card is never lent to anyone else unless its carrier passes it on, and she didn't pass it to Cy.
- Seen: the name changes to Cy, with no notice, while it's off the top of her phone's screen. The next screen names nobody. Bo has no offer, and Cy can take over Heron and the spare. It's the same if she leaves the suggested name, and Bo cancels so that Cy is next. A name that wasn't the suggested one stays.

**7. Equipment doesn't fit a phone once anything is out.**
- Input: Ann has Heron until the evening two days from now. Bo opens Equipment on a phone of 390 by 844 pixels.
- Right: it fits, as it does when nothing is out. SPEC.md asks for screens that can be read at a street fair.
- Seen: the page is 496 pixels wide. The due time, the week's last two days and the end of "Book Heron" are off the right edge, and the bar with Today and Book is off the bottom. Even "With Ann, due today by noon" makes it 410 wide, and a borrower called Maria Oliveira makes it 585. On Cards, "Ask Maria Fernanda Oliveira to copy it" also runs off a screen of 360.

**8. Marking a card for wiping puts an error in place of its reporter's screen.**
- Input: Ann returns Heron with "No, it can be wiped". On the next screen she's asked which clear card is in Heron, puts card 2 in, and taps it. Before she presses "It's in", the keeper marks card 1 for wiping.
- Right: Ann can still say that card 2 is in. Both of them did as their screens asked.
- Seen: her whole screen becomes "Card 1 has none of your audio on it.", though it hasn't been formatted yet. Her choice is gone, so card 2 stays listed as in the box, and Heron as empty.

**9. Book gives no warning about cards to someone who is passing that recorder on.**
- Input: Ann has Heron for this morning, and has offered it to Bo with no spare. No cards are clear. She chooses Heron for this afternoon on Book.
- Right: "There may be no clear card for you", before she books. NOTES.md says that such a booking needs a card if the loan is being passed on.
- Seen: Book shows no forecast at all. Today shows the warning once she has booked.

**10. One envelope can be asked for twice in a day.**
- Input: the keeper asks for envelope 1. Ann confirms it and then takes that back, and the keeper asks again.
- Right: refused. NOTES.md says at most once a day for each envelope.
- Seen: it's accepted, and Ann gets a second mail.

Bug 3 has a third case: a check-in is accepted after the loan has been extended, though NOTES.md says that it's refused if the due time has changed.

### Known gaps, for the owner to decide
README.md and NOTES.md allow these, or are silent on them. I tried them, and they could hurt someone.
- **Nobody is mailed when a held card is lost from the cupboard.** It has Ann's only copy, and she only finds out by looking at "Your cards".
- **An early pick-up can cost the booking.** Ann picks Heron up today for tomorrow's booking, and brings it back today. Tomorrow's booking is gone, and the return screen didn't say that it would be.
- **A second tap, just over half a second after the first, presses the next button.** "It's wiped" appears where "Mark for wiping" was, so a card that was never formatted is listed as clear, with an interview on it. After "It's in the cupboard", the next carried card is handed in too. Neither asks first.
- **An old answer can release a newer recording on the same card.** Ann ticks "No, it can be wiped" on one device's swap screen, and leaves it open. She swaps card 1 out on another, it's wiped, and she puts it back in during the same loan. The first screen still has "No" ticked, and one press releases the card.
- **Removing a recorder lists its card as "Clear, in the box".** Nobody is told to take the card out, so it's still counted if it left with the recorder.
- **A late loan can't be passed on during its holder's own later booking,** until she extends it. Ann is told "ann has booked Heron for today, all day, so it can only go to them."
