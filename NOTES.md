# Notes

## Open questions
- **Should an admin who has ordered be mailed about her own takeover?** She isn't, since an organizer gets no letters. So her last letter can still give the former organizer's account, though she confirmed that it would be cleared. That's the one exception to the rule on last letters below.
- **Whose is an invitation that two admins have handled?** If Ada invites Eve as an admin, and Max then makes her an organizer or invites her again, it's Max's. Disabling Ada leaves it open, and disabling Max ends it.

## Rules that always hold
A *group order* is one shirt design, and an *order* is one person's shirts in it. The *shared part* is the bill before surcharges, and the *whole bill* is that plus everyone's surcharges.

### Money
- Every shirt costs the price of the highest break that the whole group order has reached, plus any surcharge on its size. All sizes count toward the breaks together.
- At least one size has no surcharge, and spares come only in sizes that have none.
- Spares are suggested, and can be bought, only when they make the total bill strictly lower.
- The suggestion gives the lowest bill that there is, with the fewest spares.
- A buyer's share is their part of the shared part, plus the surcharges on their own shirts. Nobody pays any of another buyer's, and guests are charged alike.
- Everyone's shares add up to the whole bill, to the cent.
- Nobody pays more because spares were bought.
- No edit raises anyone's share unless members can withdraw once it's saved.
- While a group order is closed, nobody's share changes. Nor do its prices, surcharges, sizes and orders, except that a swap changes a shirt's size and a spare's.
- No swap changes how many shirts there are of any size, spares included, and no spare goes to two people.
- Disabling or enabling someone changes no order, count or share.
- A group order can't be reopened while a payment or a shirt is ticked off.
- After a takeover, nobody is told how to pay except in a note that the new organizer entered.

### Who sees what
- A visitor sees nothing until they sign in.
- A member sees each design, its prices and surcharges, the overall count, the shared part, and their own order and share.
- No bill, share or letter that anyone but the organizer gets depends on other people's sizes. A late edit may still hint at them, which is an accepted limit that README.md states.
- How to pay and where to collect are told only to those who have ordered, once the group order has closed.
- Only a group order's own organizer sees who ordered, in which sizes, who has paid or collected, the spares' sizes, the count by size, and the whole bill. Other organizers, admins and an organizer who has been demoted see what a member does.
- Nobody but the organizer and that buyer can tell that a shirt has been swapped.
- The roster shows each member's email address with their name, and nobody but its organizer learns those from it. A guest has none.

### Who does what
- A member places, changes and withdraws only their own order, and only until the deadline or the closing.
- Nobody orders in another member's name, in a size that isn't offered, or at surcharges that they haven't been shown. A swap is the one way for an organizer to change a member's size.
- The overall count is the sum of everyone's shirts, and the count by size has each of those and each spare, once.
- Only organizers and admins start a group order.
- Only its organizer edits, closes, reopens or deletes it, orders for a guest, removes someone's order, ticks off payments and shirts, or swaps a shirt.
- Nothing is ticked off before the closing, or swapped before the shirts are here.
- A group order that has orders can't be deleted.
- An admin can take over a group order, but only once its organizer has been disabled or demoted. Everyone sees who the organizer is.
- No invitation makes an organizer or an admin once the admin who gave it that role has been disabled or demoted.
- Nobody takes over a group order without its former organizer and its buyers being mailed.

### Mail
- Once every letter is sent, no enabled member's last letter about a group order gives instructions on how to pay that have been replaced or withdrawn. Its own organizer isn't mailed, so that leaves her out.
- An outdated letter goes before the one that corrects it, or not at all.
- While a member is disabled, no letter to them starts on its way, apart from a takeover's to the former organizer.

## Other rules
- Anyone who confirms an email address is a member, unless the club is by invitation only.
- Disabling or demoting an admin deletes each unaccepted invitation for an organizer or an admin whose role she gave, or whose giver isn't known. The giver is whoever last sent the invitation or changed its role. An invitee doesn't count as an admin until they accept. Those with no known giver are also deleted at a start, if any admin is disabled.
- There's no printer's minimum, so the first price applies from one shirt.
- A surcharge is from 0 to 100,000 a shirt, in whole cents, and is the same at every break. Blank or 0 is none. Taking a size away drops its surcharge.
- Changing a surcharge is changing the prices, even if nobody has ordered that size, or it goes with its size. Typing 0 for a blank changes nothing.
- Every share on a screen or in a letter includes its surcharges, as do "Paid so far" and "Still owed". A member's own order and the roster also show them apart.
- Each size shows its surcharge where it's chosen. If any size has one, the price, the bill, the graph and the advice on spares say that they're before surcharges. If none has, members' screens don't mention them.
- While a member's form has sizes that aren't saved, it shows about what they'd pay, with surcharges and without spares. That may be out by a cent a shirt.
- The organizer sees the whole bill with the count by size and when closing, with a line for each surcharged size that was ordered. If it has changed since they looked, the closing asks them to look again. So does a guest's order, if the surcharges have.
- The roster marks each disabled buyer. The closing first says how many of the shirts are disabled members', and asks the organizer to look again if that number has changed. She may still close.
- The spares are the club's, since everyone pays for them. The app doesn't sell them later.
- The shared part includes an optional fee for setup and shipping. With no shirts, there's no bill.
- The shared part is split equally over the shirts that were ordered. Leftover cents go one to a shirt, to the orders that were placed first. Changing an order keeps its place. Orders that were saved before places were recorded come first, with guests and then members in the order that they joined.
- Each break needs more shirts and a lower price than the one before.
- At the closing, the organizer picks the spares' sizes, and may buy none, or any number that lowers the bill. The suggested sizes follow what was ordered in the sizes with no surcharge, until the organizer changes them. If none of those was ordered, they all get the first one listed. Members see how many there are, and not their sizes.
- A group order with no shirts can't be closed. Reopening one drops its spares and its pickup note.
- The deadline is optional, and can't be set in the past. It stops members' changes, but the organizer still has to close the order, and can add guests and remove orders until then.
- A guest is someone with no account. To change their order, the organizer removes it and adds it again.
- Prices can change while a group order is open, but a size that someone has ordered can't be taken away.
- Once the deadline has passed and anyone has ordered, even in a reopened group order, an edit is refused if it changes the currency or raises any one buyer's share, counted without spares, even if the whole bill falls. The shared part may rise, if lower surcharges make up for that for every buyer. A refused edit is accepted if it also removes the deadline or moves it into the future.
- The design can change at any stage, with no mail.
- Members who have ordered are mailed when the prices change, at a closing or a reopening, when how to pay changes after the closing, when the shirts arrive or the pickup changes, and if their order is removed. The organizer isn't.
- Once a member is enabled, they get the newest letter that they missed about each group order, with how to pay and their payment as those then stand. A letter that was given up counts as missed, and is also tried again after a takeover.
- A letter waits for as long as the mail settings are wrong, and for three days if the relay is down. Only a member's newest letter about a group order is kept waiting. A takeover's letter is apart from those: no later news replaces it, and it's tried until the relay takes it.
- A member's letters about one group order go one at a time: each takeover's in order, and then the news, whose three days begin with its turn. A slow one holds up only those, unless eight are slow at once.
- An admin confirms a takeover first, and can't hand the group order back. The letter names it and its new organizer, and says that they can now see everyone's sizes. One goes to the former organizer, even if they're disabled or have no order, and one to each other member who has ordered, apart from the new organizer. A buyer who is disabled gets each of those once they're enabled, with the warning below if they're unpaid then, which names whoever is the organizer by then.
- A takeover, at any stage, clears how to pay, and takes it out of the letters that are waiting. The pickup note, orders, shares and ticks stay.
- If the group order has closed, even if it has been reopened since, the takeover's letter tells unpaid buyers not to use the earlier instructions, and to ask the new organizer.
- No money goes through the app. The organizer ticks off who has paid, and can do that or tick off shirts before announcing their arrival.
- In a *swap*, the organizer gives a member or a guest a spare of another size for one of their shirts, which becomes a spare. The shirt keeps its place and its tick, "Ordered" and "Spares" follow it, and nobody is mailed. Swapping back undoes it. Reopening keeps the buyers' sizes as swapped.
- The roster offers swaps once the shirts are here, if there are spares. For each shirt it offers the other sizes that have a spare, with how many are left.
- A swap is refused, with the reason, if no spare of that size is left, if the shirt is that size already or has a surcharge, or if its size isn't the one that the organizer's screen showed, or the group order has been reopened since. A shirt that has been swapped and swapped back counts as unchanged.
- A tick doesn't stop a swap, nor a swap a tick. A tick from a screen that still shows the old size goes to the swapped shirt.
- One person can order up to 50 shirts. A group order has up to 30 sizes, 10 breaks and 100,000 shirts.
- Artwork is a PNG, JPEG, GIF or WebP of up to 5 MB. Members get the file as it was uploaded, with any metadata.
- A start doesn't check the rules in src/valid.stet. That would have to read sizes, and nothing may but the two functions that src/main.stet lists.
