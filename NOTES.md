# Notes

## Open questions
- **Do some sizes cost more?** The brief has one price for every shirt, so there are no surcharges. With them, the total bill would tell members something about each other's sizes.
- **Does the printer have a minimum?** The brief names none, so the first price applies from one shirt. Padding up to a minimum would mean suggesting spares that don't lower the bill.
- **Whose are the spares?** Everyone pays for them, so they're the club's. The app doesn't sell them later.
- **May anyone join?** One server is one club, and anyone who confirms an email address is a member. To make it by invitation only, change share/joining.stet.

## Rules that always hold
A *group order* is one shirt design, and an *order* is one person's shirts in it.

### Money
- Every shirt costs the price of the highest break that the whole group order has reached.
- Spares are suggested, and can be bought, only when they make the total bill strictly lower.
- The suggestion gives the lowest bill that there is, with the fewest spares.
- Everyone's shares add up to the bill, to the cent.
- Nobody pays more because spares were bought.
- While a group order is closed, its prices, sizes and orders don't change, so nobody's share does.
- A group order can't be reopened while a payment or a shirt is ticked off.

### Who sees what
- A visitor sees nothing until they sign in.
- A member sees each design, its prices, the overall count, the bill, and their own order and share.
- Only a group order's own organizer sees who ordered, in which sizes, and the count by size. Other organizers and admins see what a member does.

### Who does what
- A member places, changes and withdraws only their own order, and only until the deadline or the closing.
- Nobody orders in another member's name, or in a size that isn't offered.
- The overall count is the sum of everyone's shirts.
- Only organizers and admins start a group order.
- Only its organizer edits, closes, reopens or deletes it, removes someone's order, or ticks off payments and shirts.
- Nothing is ticked off before the closing.
- A group order that has orders can't be deleted.
- An admin can take over a group order, as when its organizer has left. Everyone sees who the organizer is.
