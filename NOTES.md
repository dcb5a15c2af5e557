# Notes
There are no open questions.

A *group order* is one shirt design, and an *order* is one person's shirts in it. The *shared part* is the bill before surcharges, and the *whole bill* is that plus everyone's surcharges. In a *swap*, the organizer gives a buyer a spare for one of their shirts, which becomes a spare. In a *takeover*, an admin becomes a group order's organizer.

## Rules that always hold

### Money
- Every shirt costs the price of the highest break that the whole group order has reached, with all sizes counted together, plus any surcharge on its size.
- A buyer's share is their part of the shared part, plus the surcharges on their own shirts and nobody else's. Guests are charged alike, and the shares add up to the whole bill, to the cent.
- Spares are suggested, and can be bought, only when they make the total bill strictly lower, and nobody pays more because of them. The suggestion gives the lowest bill that there is, with the fewest spares.
- At least one size has no surcharge, and spares come only in sizes that have none.
- No edit raises anyone's share, counted without spares, unless members can withdraw once it's saved.
- While a group order is closed, nobody's share changes. Nor do its prices, surcharges, sizes and orders, apart from ticks and swaps.
- The overall count is the sum of everyone's shirts, and the count by size has each of those and each spare, once. No swap changes how many there are of any size, spares included, and no spare goes to two people.
- Disabling or enabling someone changes no order, count or share.

### Who sees what
- A visitor sees nothing until they sign in.
- A member sees each design, its organizer, its prices and surcharges, the overall count, the number of spares, the shared part, and their own order and share.
- Only a group order's own organizer sees who ordered, in which sizes, who has paid or collected, the spares' sizes, the count by size, and the whole bill. Only she and that buyer can tell that a shirt has been swapped. Other organizers, admins and an organizer who has been demoted see what a member does.
- No bill, share or letter that anyone but the organizer gets depends on other people's sizes. A late edit may still hint at them, which is an accepted limit that README.md states.
- How to pay and where to collect are told only to those who have ordered, once the group order has closed.
- The roster shows each member's email address with their name, and nobody but its organizer learns those from it.

### Who does what
- A member places, changes and withdraws only their own order, and only until the deadline or the closing.
- Nobody orders in another member's name, in a size that isn't offered, or at surcharges that they haven't been shown. A swap is the one way for an organizer to change a member's size.
- Only organizers and admins start a group order. Only its organizer edits, closes, reopens or deletes it, orders for a guest, removes someone's order, ticks off payments and shirts, or swaps a shirt.
- Nothing is ticked off before the closing, or swapped before the shirts are here.
- A group order can't be deleted while it has orders, or reopened while a payment or a shirt is ticked off.
- Only an admin takes over a group order, and only once its organizer has been disabled or demoted. Its former organizer and its buyers are always mailed, and nobody is then told how to pay except in a note that the new organizer entered.
- No invitation makes an organizer or an admin once the admin that it belongs to has been disabled or demoted. It belongs to whoever last sent it or changed its role.

### Mail
- Once every letter is sent, no enabled member's last letter about a group order gives instructions on how to pay that have been replaced or withdrawn. That leaves out its own organizer, who isn't mailed about it, even about her own takeover.
- An outdated letter goes before the one that corrects it, or not at all.
- While a member is disabled, no letter to them starts on its way, apart from a takeover's to the former organizer.

## Other rules

### Prices and shares
- There's no printer's minimum, so the first price applies from one shirt. The fee for setup and shipping is optional.
- Leftover cents go one to a shirt, to the orders that were placed first, and changing an order keeps its place. Orders that were saved before places were recorded come first, with guests and then members in the order that they joined.
- A surcharge is from 0 to 100,000 a shirt, in whole cents, and is the same at every break. A blank and a 0 both mean none, and taking a size away drops its surcharge. Any change to the surcharges is a change of prices, even if nobody has ordered that size.
- Each size shows its surcharge where it's chosen, and every share includes its own, as do "Paid so far" and "Still owed". A member's order, the roster and the whole bill also show them apart. The price, the bill, the graph and the advice on spares say that they're before surcharges, if there are any.
- While a member's form has sizes that aren't saved, it shows about what they'd pay, with surcharges and without spares.

### Ordering and editing
- One person can order up to 50 shirts. A group order has up to 30 sizes, 10 breaks and 100,000 shirts.
- The deadline is optional, and can't be set in the past. It stops members' changes, but the organizer still has to close the order, and can add guests and remove orders until then.
- To change a guest's order, the organizer removes it and adds it again.
- A size that someone has ordered can't be taken away.
- Once the deadline has passed and anyone has ordered, even in a reopened group order, an edit is refused if it changes the currency or raises any one share, unless it also removes the deadline or moves it into the future. Only the shares count, so the whole bill may fall in an edit that's refused, and the shared part may rise in one that's saved.
- Artwork is a PNG, JPEG, GIF or WebP of up to 5 MB. Members get the file as it was uploaded, with any metadata.

### The closing and the handout
- The organizer sees the whole bill with the count by size, and again as she closes. The roster marks each disabled buyer, and the closing says how many of the shirts are theirs. If the bill or that number has changed since she looked, she's asked to look again, and may then close.
- She picks the spares' sizes, and may buy none, or any number that lowers the bill. The suggested sizes follow the orders until she changes them. The spares are the club's, and the app doesn't sell them later.
- Reopening a group order drops its spares and its pickup note, and keeps the buyers' sizes as swapped.
- She can tick off payments and shirts before she says that the shirts are here. Ticks and swaps don't stop each other, and a tick from a screen that still shows the old size goes to the swapped shirt.
- For each shirt of a member or a guest, the roster offers the other sizes that have a spare, with how many are left. A swap mails nobody, and a refused one gives the reason. Swapping back undoes it, and the shirt then counts as unchanged.

### Letters and takeovers
- Members who have ordered are mailed when the prices change, at a closing or a reopening, when how to pay changes after the closing, when the shirts arrive or the pickup changes, and if their order is removed.
- Only a member's newest such letter about a group order is kept waiting. It waits for as long as the mail settings are wrong, and for three days from its turn if the relay is down. A letter that was given up is tried again after a takeover.
- Once a disabled member is enabled, they get the newest letter that they missed about each group order, even one that was given up, with how to pay and their payment as those then stand.
- An admin confirms a takeover first, and can't hand the group order back. It can come at any stage, and takes how to pay out of the letters that are waiting.
- A takeover's letter names the group order and its new organizer, and says that they can now see everyone's sizes. If the group order has ever closed, it tells unpaid buyers not to use the earlier instructions, and to ask the new organizer. For a buyer who was disabled, that warning goes by their payment and the organizer when they're enabled.
- Each takeover's letter goes in order, ahead of the member's other news about that group order. Nothing replaces it, and it's tried until the relay takes it.

### Invitations
- An invitee doesn't count as an admin until they accept.
- An invitation for an organizer or an admin is deleted when the admin that it belongs to is disabled or demoted. If an earlier release didn't save whose it is, it's deleted when any admin is, or at a start if any admin is disabled.
