# Reviews

## 2027-01-08, of 61a598d
One bug, which takes a mail outage to see. I found nothing wrong with the bill, the shares, the spares, swaps or who sees sizes. The examples use the tee and the people of src/club.tests and src/swaps.tests.

### Bugs
1. **A disabled member is mailed an account number that has since been corrected.**
   - *Input:* Ann orders 2 M and Bo 1 L, and how to pay is "Olga, account 111". The relay goes down, and Olga closes. She disables Bo, and changes how to pay to "Olga, account 222". The relay comes back.
   - *Right answer:* Bo gets no letter, or one with account 222. NOTES.md says that a disabled member isn't mailed, and the others are told when how to pay changes so that no money goes to the wrong account.
   - *What it did:* Ann's letter has account 222, but Bo is sent "Your share is 28.33 USD. Olga, account 111". No correction follows, and he can't sign in to check. He also gets account 111 if he's enabled again before the letter goes, as seen on the built server with a wrong MAIL_FROM in place of the outage.

### For the owner to decide
I saw each of these. They're stated limits, or nothing rules them out, but they could hurt a user.
- **A shirt with a surcharge can't be swapped,** though the ticket lists no such refusal. Ann's 2XL doesn't fit, there's a spare L, and the swap goes back on paper. This is the open question in NOTES.md.
- **A late edit can take away the saving from spares.** With 21 shirts and the deadline past, Ann's share is $51.58, or $46.44 with the spares. Olga removes the break at 24, and it's accepted. Ann can't withdraw, and now pays $51.58.
- **Members needn't get any time to withdraw.** After the deadline, Olga doubles the price and moves the deadline a minute ahead, and closes at once. Ann's $56.67 becomes $96.67.
- **The design can change after the closing.** The navy "Club tee" became a red shirt with another name, and Ann wasn't mailed.
- **A buyer who is disabled during a takeover never hears of it.** An admin disables Bo, takes over, and enables him again. He isn't told that the admin can see his sizes, or warned off the account in the letter that he has.
- **A waiting letter can be out of date when it's sent.** After an outage, Ann is asked for her share though she's been ticked off as paid. Or she's told that her order was removed though she has ordered again, so she may not expect to pay.
- **Two late requests go through that others like them don't.** A swap of Ann's S for the L is saved though the shirt was swapped to M and back meanwhile, as NOTES.md allows. And "The shirts are here", delayed past a reopening and a second closing, marks the new closing's shirts as here.

### Blemishes
- At 320 px, with CHF 1,834.28 paid and over CHF 2,000 owed, "Still owed" runs off the roster's edge, and the page scrolls sideways.
- If Olga cancels a slow swap's dialog and opens another buyer's, the first swap's reply closes it. Nothing is lost.

### What I tried
- **The built server:** 30 rounds of swaps racing each other and ticks for the last L; kills and restarts; a relay that refuses some addresses during a takeover; notes with control characters, a lone dot or 500 emoji; and deadlines in the year 10000. With 5,000 guests, or 99,500 shirts, the shares added up, and an edit, the closing and the roster each took under 0.2 s.
- **Its page in Chromium, at 320 to 1,280 px:** double clicks and taps on a swap and on ticks whose rows move; amounts typed in English, German and French; deadlines at a change of the clocks; custom sizes; the longest names; scrolling, ticking and swapping among 150 buyers; and printing up to 1,200.
- **Scenes:** a tick and an untick with late, lost and repeated calls; a guest added again after a long outage; sizes taken away under an open form; reloads while typing; and what another member's page is sent during a swap, which is nothing.
- **The proofs:** in a copy, I moved the deadline by a day, charged a surcharge once for each size in the estimate, and counted every spare under the first size. All the claims were still proved, so README.md now says that those are only tested.
- I didn't try artwork, joining or resetting a password, beyond reading the code and inviting people.

## 2027-01-08, of 402f1b0
This looks where the review above didn't: accounts, artwork, the form for a group order, a slow relay, upgrades and putting it online. I found one bug, which takes a stalled mail connection to see. The code hasn't changed since that review, so its bug is still open.

### Bugs
1. **A letter can be sent after the one that corrects it, so a member's last mail has the wrong account.**
   - *Input:* Ann orders 2 M and Bo 1 L, and how to pay is "Olga, account 111". The relay takes 20 seconds to greet one connection, and answers the others at once. Olga closes, and 6 seconds later changes how to pay to "Olga, account 222".
   - *Right answer:* Bo's last letter has account 222. NOTES.md says that only a member's newest letter is kept waiting, and src/letters.tests asks that "a member who goes by their newest mail does what their screen says". README.md excuses a letter that's being sent only for a takeover.
   - *What it did:* The built server sent Bo "How to pay has changed", with account 222. Then, 13 seconds later, it sent him "The order has closed… Your share is 28.33 USD. Olga, account 111", and nothing more. If Olga reopens instead, he gets "don't pay yet" and then the request to pay. The Date headers are in the right order, so this misleads those whose mail is listed by arrival.

### For the owner to decide
I saw each of these. They're stated limits, or nothing rules them out, but they could hurt a user.
- **Disabling a stranger leaves their order in the bill, and the roster doesn't mark it.** Bo orders 50 L and is disabled. Olga closes, and Ann is mailed $25.98 for her 2 M, which would be $65.00 without him. He isn't mailed his $649.02 and can't sign in, and nothing on the roster says so.
- **An admin's invitations outlast the admin.** Ada invites a second address as an admin, and is then disabled. The link still works, and gives an admin's account. It's listed under People, but not who sent it.
- **New prices can take the place of "don't pay yet".** Ann has her closing letter for $65.00. While mail is waiting, Olga reopens and lowers the price. Ann gets only "Please look over your order", and is never mailed that it has reopened.
- **The organizer isn't told that mail can't be sent.** With a mail setting missing, the closing succeeds as usual, and only the server's log says that the letters are waiting.
- **After a takeover, the last letter can have the former organizer's account.** README.md states this limit, but relies on the warning. With the stall above, Bo got the warning first, and the old account 12 seconds after it.
- **Nobody can change their name or address.** So the first admin is "Admin" for good, and members are told "Please pay Admin $45.00". A mistyped name stays too.

### Blemishes
- If one of Ann's two shirts is ticked off before the shirts are here, her screen says both "At the printer" and "Ready to collect: L".
- Reloading the form for a group order, after adding or removing a break or a size, puts back none of what was typed. It only lists the values, without their labels.
- If the 2XL's surcharge is cleared on another screen while Olga edits just the name, she's told "“2XL” was removed while you were editing, and you've changed it". Either answer saves the right thing.
- A refused upload's message also shows under other group orders.
- With breaks from 6 up to 1,000, the graph's labels for the first six are printed over each other.

### What I tried
- **Accounts, on the built server:** joining with a taken, invited, disabled, international or malformed address; a stranger asking for someone's code or link; one reset link used six times at once after a restart; an organizer re-inviting an invited admin; two admins disabling each other; ADMIN_EMAIL set to a member's address; and calls from another site. In scenes, I lost the replies to joining, accepting an invitation and changing a password.
- **Artwork:** 5,000,000 bytes and one more; empty, cut short, SVG, BMP, HEIC and AVIF files; odd names; leaving or removing during a slow upload; and a restart. A PNG that's cut short is accepted, and can't be drawn.
- **The page in Chromium:** two people on one browser; a session that ends under a dialog; two screens editing surcharges; orders and sizes that change under the forms and dialogs; a deadline that passes on the screen; double clicks under People; 30 sizes; and plain HTTP by a local name.
- **Putting it online:** a release with `anyone_may_join` false passes. With each mail setting missing or wrong, the letters waited and went later. Data from before turns and from before surcharges kept its shares and artwork, and the latter its waiting letters. An old page was told to reload.
- **Load:** 30 rounds of 18 members ordering during a closing, in which each letter had its buyer's final share. With 100 group orders of 300 buyers, the list took 13 ms.
- I couldn't try backups, the Dockerfile or the verifying in `stet release --verify`, since this copy of Stet lacks their tools.
