# Reviews

## 2027-01-09, of commit f302b6b

I read the server and the page, played scenes on the real page, and looked at phone-sized screens in Chromium. Against the built server I tried a stranger, a reporter making a keeper's calls, repeats, races, a kill and restart, a data file cut short, odd names and numbers, and the 8 o'clock mail with 154 accounts and a full diary. I also made 12,000 random calls as five people. Nothing that I tried lent or marked a held card, overlapped two bookings, showed a note to the wrong person or gave a 500.

### Bugs, worst first
Each starts on a Monday morning with the starter stock.

**1. A card that has an envelope is sent to the wiping tray, and nobody is asked to get it out again.**
- Input: Ann has Heron with card 1. The keeper checks it in, and her screen says "Put card 1 in envelope 1". While that's open, Ann confirms envelope 1 as copied. Later she presses "Wait, keep it".
- Right: the card stays in envelope 1 throughout. NOTES.md says that a card goes in its envelope if it has one, and that a keeper is asked to move a held card that's in the tray.
- Seen: when Ann confirms, the keeper's screen changes to "Put card 1 in the wiping tray". After the take-back, Cards has no "Taken back" request, and says "Envelope 1, with card 1". So if she did as she was told, an only copy lies in the tray with no warning. Ann gets the same instruction on her own: return with "Yes, keep it safe", go to Today, confirm the envelope, and press the browser's Back.

**2. Giving up on a lost card removes one that has turned up, or its replacement.**
- Input: card 6 is lost. A keeper presses Remove on Stock, and is asked "Do this if you've given up on it". Meanwhile a second keeper says that it turned up, and puts it in Wren. The first presses "Remove it". It's the same if her screen was offline, or if the second keeper removed the lost card and added a new card 6.
- Right: refused, as "Report lost" and "It turned up" are from an old screen. The ticket's Remove is for giving up on a lost card, and this one isn't lost.
- Seen: the good card 6 is removed from the stock with no warning, though it's in Wren. The clear cards are 1 to 5, and the number is free for a second card 6.

**3. A pick-up and a take-over are accepted from a screen that's out of date.**
- Input: Ann has booked Heron for this morning, and again from this afternoon through Tuesday. Her pick-up screen says "Due back tomorrow by midnight". While her phone has no signal, a keeper cancels the second booking. Ann presses "I'm taking it", and the signal returns.
- Input: Bo has "Take over from ann" open. Ann offers Heron to Cy instead, who takes it and offers it to Bo. Bo's screen still says "from ann", and he presses "It's in my hands".
- Right: both are refused. NOTES.md says so if the holder or the due time that the screen showed has changed.
- Seen: both are accepted. Ann gets "Happy recording!" with a loan that's due today by noon, and Bo is logged as taking it over from Cy.

**4. A reporter can take a name that looks exactly like another's.**
- Input: with a reporter called "bo", one person renames herself to "bo" followed by U+2800 (a blank), and another to U+202E (right-to-left override) followed by "ob".
- Right: both are refused. NOTES.md says that no two people share a name, and that invisible characters don't make one different.
- Seen: both are saved. In Chromium, "Who is taking it?" lists three identical "bo"s, so a kit can be offered to the wrong person.

**5. An item that's out of service can be booked, by extending its loan.**
- Input: Ann has Heron for Monday, and has booked it for Wednesday. The keeper takes it out of service. Ann keeps it longer, through Friday morning.
- Right: no new booking is made. NOTES.md says that such an item can't be booked.
- Seen: she gets a new booking of Heron from Thursday morning to Friday morning, and the extension screen doesn't mention that it's out of service.

### Known gaps, for the owner to decide
README.md or NOTES.md allows each of these. I tried them, and they could hurt someone.
- **A card that's lost from the box always turns up clear.** Say Ann takes card 6 and records on it before telling the app, and the keeper reports it missing. Ann is then refused it, and isn't told to keep it, as other refusals tell her. "It turned up" says to put it in the box, without asking whether anything is on it, and Bo can borrow it at once.
- **A lost spare can never be removed,** and its carrier has no way to say that it was unused. This is the first open question in NOTES.md.
- **A card that's held for someone who has left stays held.** "Ask ann to copy it" still works once she's disabled, and shows "Last asked for today", but no mail is sent. Her bookings stay too, until a keeper cancels them.
- **"There should be a clear card for you" can turn into none.** With six clear cards, Ann is told that for Tuesday morning. Two people who are booked after her pick up on Monday, with four spares between them, and none is left. Her screen does then warn her.
