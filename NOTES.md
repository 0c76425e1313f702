# Notes

## Open questions
- Should "It's in envelope N", under "Taken back", ask first too? With two such requests, the second moves up under the keeper's finger, so a second tap says that a held card has left the tray. For now it doesn't ask, since the ticket names only "It's wiped" and "It's in the cupboard", and leaves everything else unchanged.

## Rules that always hold
Cards
- A held card can't be lent, marked for wiping or removed from the stock until its reporter confirms that the audio is copied, however overdue it is. A keeper can't confirm for them.
- The same goes for a card that's out with a reporter. If a keeper checks in their recorder, the card is held.
- Only its reporter's own confirmation releases a held card, however it came to be held.
- A reporter who can sign in can always release their own held card, however overdue it is.
- A card that's held for someone who has left stays held. A keeper can enable their account again, so that they can confirm.
- A card goes where its reporter's answer says, however short of cards the cupboard is. Nothing else that they do releases one.
- Only a clear card, or the borrower's own spare, is lent. A used card is clear again only once a keeper has marked it for wiping, and then said that it's wiped. A card that's marked, or is released and lost, can also be removed from the stock, and its number added again as a clear one.
- A recorder has at most one card, and never changes hands with someone's used card in it. So a card never goes on with a recorder that's passed on, and whoever takes over needs a clear one or a spare.
- A card that someone is carrying is never marked for wiping, and is never lent to anyone else unless they pass it on.
- A spare is only clear again if its carrier says that it's unused, or releases it and it's wiped. Until then it isn't listed or counted as clear, and a keeper can't remove it or hold it as a clear card.
- Handing a card in, or checking it in, never releases it.
- If a card was put in the tray as a screen said, taking it back asks a keeper to move it.
- No envelope number is used twice.
- While a card is lost, it's never lent, signed out or counted in the forecast.
- Only a keeper reports a card lost, or says that it turned up.
- Losing or finding a card moves no other card, and changes no booking.
- Losing or finding a card never releases it or makes it clear. The rules above hold for a lost card too.

Bookings
- Two bookings of one item never overlap. The second is refused, and the first is untouched.
- Only its reporter or a keeper can change or cancel a booking. The exceptions are that someone who is offered a loan can decline it or take it, with any booking that has become part of it, and that a booking which was never picked up is cleared away after it ends.
- Nobody loses a booking that hasn't begun, and that they haven't picked up, unless they or a keeper cancel it.
- Nobody is given a booking or a loan without agreeing to it.
- An offer goes to the person whose name the giver chose or left in place.
- An item is in one person's hands at a time.

Who sees and does what
- A note about who was interviewed is visible only to the reporter who wrote it and to keepers. Only that reporter can write it. It's never put in a mail or in the logbook.
- A visitor sees only the sign-in form. People join by a keeper's invitation.
- Nobody joins by the invitation of someone who has since been disabled or demoted. One that was sent before the app recorded its sender is the exception, until it's sent again.
- A reporter sees the equipment, who has booked it and when, which cards are clear, their own envelopes, the cards that they carry, and spares that are offered to them. They book, pick up, pass on and return equipment, and put clear cards in recorders.
- There may be several keepers, who all read notes.
- A keeper is a reporter too. Only keepers see every card, the logbook and people's email addresses, and only they change the stock, wipe cards and manage accounts.
- Nothing in the logbook is ever changed or removed.

Screens
- No screen scrolls sideways on a phone that's 360 pixels wide, whatever the names.

## Other rules
- Bookings go by mornings (until noon), afternoons (until 6 pm) and evenings (until midnight), in the station's time zone.
- A booking can't start in the past or more than 180 days ahead, and lasts at most 14 days. A loan can be extended to at most 14 days from now.
- A loan runs on through its reporter's own bookings of the item that follow without a gap, however the two came to meet. It isn't due or late until they end. After a gap it's late, even if they've booked the item again.
- Until such a booking begins, it stays a booking. It can be canceled, and a return, a check-in or a handover leaves it untouched. Once it has begun, it's part of the loan. Loans that an earlier release joined stay so.
- If a loan is extended beyond a booking of its reporter's, the time after that becomes a new booking of theirs. The screen says so first.
- A recorder and a microphone that are booked together are both booked or both refused. They can be picked up, passed on and returned separately.
- Equipment can be picked up from the day before its booking, if nobody has it booked in between. A recorder can't be picked up without a clear card.
- Something that's late can still be booked, but can't be picked up until it's back or is passed on.
- No two people share a name, and no two items do. Case, extra spaces and invisible characters don't make a name different, but a look-alike letter from another alphabet does. A keeper who is added by ADMIN_EMAIL starts as "Keeper", or as "Keeper 2" and so on if that's taken.
- Disabling or demoting a keeper ends, for good, each unaccepted invitation that they last sent. People shows it as ended until a keeper deletes it or invites that address afresh. Its name and address are free meanwhile.
- A late loan can't be passed to anyone but whoever has booked the item for now, if someone has. If that's its own reporter, she has to keep it longer or cancel that booking first, and the refusal says so, to her or to whoever tries to take it.
- "Pass it on" suggests whoever has the kit next when it's opened, if that's today or tomorrow. From then on only the giver changes the name, and it stands for the same person even if they're renamed.
- A loan that's passed on stays the giver's until the other person takes it. They then have it until it was due, but only up to the start of any booking of the giver's that hasn't begun. From there it runs on through their own.
- A reporter who said that a card was copied can take that back, until a keeper marks it for wiping, or removes it as lost. It's held from that moment, and if it has an envelope, it keeps that number.
- The screen that says where to put a card names its envelope if it has one, even once it's released. Once the card has been marked or removed, it says that there's nothing more to do with it, and still asks which card is in the recorder.
- If a card that's taken back had no envelope, and its reporter no longer carries it, the keepers' Cards screen says, above "Safe to wipe", to move it from the tray to its new one. That stays until a keeper says that it's there, which the logbook records, or its reporter releases it again. If it's taken back once more without having been moved, the request comes back. If it's marked instead, it's still in the tray, and is listed with no envelope.
- A keeper can hold a clear card, from the box or from a recorder in the cupboard, for anyone who can sign in, including herself. She confirms the card and the person, and is given a new envelope. That person is mailed.
- A reporter can swap a full card during a loan, and is asked the same question as on a return.
- A reporter can sign out clear cards from the box as spares, while picking up a recorder or whenever she has one out, so long as she then has at most three. That counts only spares, including any on offer, and only limits signing out, so a take-over can leave someone with more. If any is refused, nothing is signed out or picked up. Returning or checking in a recorder moves no spare.
- She can use a spare in a recorder that she has out, picks up or takes over, but can't leave it in one in the cupboard. Her spares come first among her choices.
- She passes a spare on by choosing it when she offers a recorder. It stays hers, but she can't use it, hand it in or offer it with another recorder, until that offer is taken or ends. Offering the recorder again replaces the choice. On a take-over it becomes the taker's spare, and he can put it straight in.
- She hands a spare in by saying whether she recorded on it, and neither answer is chosen for her. It's then clear and in the box, or held for her in a new envelope. A keeper can check one in, even while it's on offer. It's then always held for its carrier in a new envelope, and she's mailed.
- A card that comes out at a swap or a handover is with its reporter until she or a keeper says that it's in the cupboard. It goes there in its envelope if it has one, and otherwise in the wiping tray. Until then a released one isn't safe to wipe or counted as that. She can confirm it or take it back wherever it is.
- "It's in the cupboard" and "It's wiped" ask first, naming the card, and change nothing without a yes.
- A card that an earlier release listed as "they may still have it" starts as carried, since the day that it was last sealed or released. A request to move it from the tray stays, and answering that also says that it's in the cupboard.
- Today lists the cards that a reporter carries, and returning a recorder leads her to them. The keepers' Cards screen lists everyone's, with who has each, since when, and whether it's a spare, held or released.
- The totals on Cards count each card that isn't lost once. "Out on loan" has those in recorders that are out, spares, and released cards that are being carried. "Held" has every held card, even one that's carried or lost.
- Handing in or checking in a card is refused if it has changed hands or been used since the screen showed it, even if the same person has it again. So is one that has been given an envelope since, which mustn't go in the tray.
- A keeper reports a card lost from Stock or "With reporters", after confirming its number. It's refused for a card in a recorder that's out, one that's already lost, and one that has moved since her screen showed it, even if it's back. Being offered, released, taken back, asked for or marked isn't a move. Whoever was carrying it is mailed once, and nobody else is.
- A lost card isn't listed or counted as clear, carried, a spare or safe to wipe, and can't be marked, wiped, held, handed in or asked for. No mail asks for it, and nor does a request to move it from the tray. It drops out of any offer, and a recorder that it was in is empty. Stock shows it as lost, with the date and where it last was, and its number stays taken.
- A lost card that's held or released stays under its reporter's "Your cards", and a held one under "Do not wipe", both marked as lost. Its reporter can still release it or take it back, and it stays lost.
- "It turned up" brings a card back to the cupboard, and says where to put it. A clear one goes in the box, and one that was held, released or marked still is. A spare is held for its carrier in a new envelope, and she's mailed. It's refused from a screen that showed an earlier loss.
- A keeper can remove a lost card that was clear, released or marked, which frees its number. A lost held card can only be removed once its reporter releases it, and a lost spare can't be.
- Anyone can put a clear card in a recorder that's in the cupboard, or move one from another there. Only whoever has a recorder that's out can put one in it.
- A pick-up, a check-in or a take-over is refused if the card, the holder, the due time or the offered spares that its screen showed has changed. So is a card for a loan that has ended meanwhile, and a hold of a card that has moved. The person looks again, and then repeats it.
- A note is deleted when its card is marked for wiping, or removed as lost. It can stay in the server's files and backups after that.
- The card forecast assumes that each recorder booking uses up one clear card, and that none comes back in time. A recorder that's out and empty, or being passed on, needs its card now, unless a spare covers it. That's one that's offered with it if it's on offer, and otherwise one that its holder can use. One spare covers one recorder, and none covers a booking that's still to be picked up. A booking that a loan runs on through needs none, unless that loan is being passed on. A taker's own booking that follows on needs none if a spare is offered. Bookings that start together each count the others as ahead of them. Later ones aren't counted, though they could be picked up early. Cards are "running low" for a booking if only one or two would be left for it.
- An item that's out of service can't be booked, picked up or passed on. Its bookings stay, with a warning. An item can only be removed while it isn't booked or out.
- At 8 each morning, anyone with something to do gets one mail. It covers what to pick up today or tomorrow, what's due or late, a shortage of cards, and every third day an envelope that's still held. It asks anyone who carries a card, and has no recorder out, to bring it in. A keeper's also says how many cards are safe to wipe, and whether clear ones may run out within a week.
- A keeper can ask for a held card by mail, at most once a day for each envelope. A reporter is also mailed if a keeper cancels their booking or checks in their loan, and no screen tells them.
- The logbook records each time that an item or a card moves, and each loss and find, but not bookings or offers. Its screen shows the latest 2,000 entries.
- A mail that can't be sent for 12 hours is dropped.
