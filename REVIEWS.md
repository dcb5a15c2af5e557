# Reviews

## 2027-01-08, of 61a598d
One bug, which takes a mail outage to see. I found nothing wrong with the bill, the shares, the spares, swaps or who sees sizes. The examples use the tee and the people of src/club.tests and src/swaps.tests.

### Bugs
1. **A disabled member is mailed an account number that has since been corrected.**
   - *Input:* Ann orders 2 M and Bo 1 L, and how to pay is "Olga, account 111". The relay goes down, and Olga closes. She disables Bo, and changes how to pay to "Olga, account 222". The relay comes back.
   - *Right answer:* Bo gets no letter, or one with account 222. NOTES.md says that a disabled member isn't mailed, and the others are told when how to pay changes so that no money goes to the wrong account.
   - *What it did:* Ann's letter has account 222, but Bo is sent "Your share is 28.33 USD. Olga, account 111". No correction follows, and he can't sign in to check. He also gets account 111 if he's enabled again before the letter goes, as seen on the built server with a wrong MAIL_FROM in place of the outage.

### For the owner to decide
I saw each of these. They're stated limits, or nothing rules them out, but they could hurt a user.
- **A shirt with a surcharge can't be swapped,** though the ticket lists no such refusal. Ann's 2XL doesn't fit, there's a spare L, and the swap goes back on paper. This is the open question in NOTES.md.
- **A late edit can take away the saving from spares.** With 21 shirts and the deadline past, Ann's share is $51.58, or $46.44 with the spares. Olga removes the break at 24, and it's accepted. Ann can't withdraw, and now pays $51.58.
- **Members needn't get any time to withdraw.** After the deadline, Olga doubles the price and moves the deadline a minute ahead, and closes at once. Ann's $56.67 becomes $96.67.
- **The design can change after the closing.** The navy "Club tee" became a red shirt with another name, and Ann wasn't mailed.
- **A buyer who is disabled during a takeover never hears of it.** An admin disables Bo, takes over, and enables him again. He isn't told that the admin can see his sizes, or warned off the account in the letter that he has.
- **A waiting letter can be out of date when it's sent.** After an outage, Ann is asked for her share though she's been ticked off as paid. Or she's told that her order was removed though she has ordered again, so she may not expect to pay.
- **Two late requests go through that others like them don't.** A swap of Ann's S for the L is saved though the shirt was swapped to M and back meanwhile, as NOTES.md allows. And "The shirts are here", delayed past a reopening and a second closing, marks the new closing's shirts as here.

### Blemishes
- At 320 px, with CHF 1,834.28 paid and over CHF 2,000 owed, "Still owed" runs off the roster's edge, and the page scrolls sideways.
- If Olga cancels a slow swap's dialog and opens another buyer's, the first swap's reply closes it. Nothing is lost.

### What I tried
- **The built server:** 30 rounds of swaps racing each other and ticks for the last L; kills and restarts; a relay that refuses some addresses during a takeover; notes with control characters, a lone dot or 500 emoji; and deadlines in the year 10000. With 5,000 guests, or 99,500 shirts, the shares added up, and an edit, the closing and the roster each took under 0.2 s.
- **Its page in Chromium, at 320 to 1,280 px:** double clicks and taps on a swap and on ticks whose rows move; amounts typed in English, German and French; deadlines at a change of the clocks; custom sizes; the longest names; scrolling, ticking and swapping among 150 buyers; and printing up to 1,200.
- **Scenes:** a tick and an untick with late, lost and repeated calls; a guest added again after a long outage; sizes taken away under an open form; reloads while typing; and what another member's page is sent during a swap, which is nothing.
- **The proofs:** in a copy, I moved the deadline by a day, charged a surcharge once for each size in the estimate, and counted every spare under the first size. All the claims were still proved, so README.md now says that those are only tested.
- I didn't try artwork, joining or resetting a password, beyond reading the code and inviting people.
