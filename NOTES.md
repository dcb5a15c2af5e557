# Notes

## Open questions
There are none.

## Rules that always hold
A *group order* is one shirt design, and an *order* is one person's shirts in it.

### Money
- Every shirt costs the price of the highest break that the whole group order has reached.
- Spares are suggested, and can be bought, only when they make the total bill strictly lower.
- The suggestion gives the lowest bill that there is, with the fewest spares.
- Everyone's shares add up to the bill, to the cent.
- Nobody pays more because spares were bought.
- No edit raises anyone's share unless members can withdraw once it's saved.
- While a group order is closed, its prices, sizes and orders don't change, so nobody's share does.
- A group order can't be reopened while a payment or a shirt is ticked off.
- After a takeover, nobody is told how to pay except in a note that the new organizer entered.

### Who sees what
- A visitor sees nothing until they sign in.
- A member sees each design, its prices, the overall count, the bill, and their own order and share.
- How to pay and where to collect are told only to those who have ordered, once the group order has closed.
- Only a group order's own organizer sees who ordered, in which sizes, who has paid or collected, the spares' sizes, and the count by size. Other organizers, admins and an organizer who has been demoted see what a member does.
- The roster shows each member's email address with their name, and nobody but its organizer learns those from it. A guest has none.

### Who does what
- A member places, changes and withdraws only their own order, and only until the deadline or the closing.
- Nobody orders in another member's name, or in a size that isn't offered.
- The overall count is the sum of everyone's shirts, and the count by size has each of those and each spare, once.
- Only organizers and admins start a group order.
- Only its organizer edits, closes, reopens or deletes it, orders for a guest, removes someone's order, or ticks off payments and shirts.
- Nothing is ticked off before the closing.
- A group order that has orders can't be deleted.
- An admin can take over a group order, but only once its organizer has been disabled or demoted. Everyone sees who the organizer is.
- Nobody takes over a group order without its former organizer and its buyers being mailed.

## Other rules
- Anyone who confirms an email address is a member, unless the club is by invitation only.
- Every size has one price, and there's no printer's minimum, so the first price applies from one shirt.
- The spares are the club's, since everyone pays for them. The app doesn't sell them later.
- The bill includes an optional fee for setup and shipping. With no shirts, there's no bill.
- The bill is split equally over the shirts that were ordered. Leftover cents go one to a shirt, to the orders that were placed first. Changing an order keeps its place. Orders that were saved before places were recorded come first, with guests and then members in the order that they joined.
- Each break needs more shirts and a lower price than the one before.
- At the closing, the organizer picks the spares' sizes, and may buy none, or any number that lowers the bill. The suggested sizes follow what was ordered, until the organizer changes them. Members see how many there are, and not their sizes.
- A group order with no shirts can't be closed. Reopening one drops its spares and its pickup note.
- The deadline is optional, and can't be set in the past. It stops members' changes, but the organizer still has to close the order, and can add guests and remove orders until then.
- A guest is someone with no account. To change their order, the organizer removes it and adds it again.
- Prices can change while a group order is open, but a size that someone has ordered can't be taken away.
- Once the deadline has passed and anyone has ordered, even in a reopened group order, an edit is refused if it changes the currency or raises the bill for the shirts ordered, without spares. It's accepted if it also removes the deadline or moves it into the future.
- The design can change at any stage, with no mail.
- Members who have ordered are mailed when the prices change, at a closing or a reopening, when how to pay changes after the closing, when the shirts arrive or the pickup changes, and if their order is removed. The organizer isn't, and nor is a member who is disabled.
- A letter waits for as long as the mail settings are wrong, and for three days if the relay is down. Only a member's newest letter about a group order is kept waiting. A takeover's letter is apart from those: no later news replaces it, and it's tried until the relay takes it.
- An admin confirms a takeover first, and can't hand the group order back. The letter names it and its new organizer, and says that they can now see everyone's sizes. One goes to the former organizer, even if they're disabled or have no order, and one to each other buyer who gets letters.
- A takeover, at any stage, clears how to pay, and takes it out of the letters that are waiting. The pickup note, orders, shares and ticks stay.
- If the group order has closed, even if it has been reopened since, the takeover's letter tells unpaid buyers not to use the earlier instructions, and to ask the new organizer.
- No money goes through the app. The organizer ticks off who has paid, and can do that or tick off shirts before announcing their arrival.
- One person can order up to 50 shirts. A group order has up to 30 sizes, 10 breaks and 100,000 shirts.
- Artwork is a PNG, JPEG, GIF or WebP of up to 5 MB. Members get the file as it was uploaded, with any metadata.
- A start doesn't check the rules in src/valid.stet. That would have to read sizes, and nothing may but the two functions that src/main.stet lists.
