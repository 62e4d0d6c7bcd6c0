# Reviews

## 2027-01-08, of fba3e68
One bug, in the advice that a refused edit gives. I found no lost data, leak, double booking or wrong sum.

Ann and Bo are the ticket's. She milks twice a day and is dry from November 1 to December 31, and he milks three times and is dry from July 1 to August 31. *Their exchange* is her vacation on July 10–16 and his on November 8–12. It's March 1, 2027, unless another day is given.

### What I tried
- **Searching,** in Chromium with real keys: half-typed and impossible dates, Back, reload, the menu, FR/EN, a slow connection, and a page left open over midnight. With 305 farms, 25 searches gave just the farms that a separate day-by-day model did, in the same order. The list took 34 ms to fetch.
- **The built server:** a visitor, a stranger and an admin on another pair's exchange, forged schedules, repeated and competing calls at once, 120 messages at once, the longest texts, `kill -9`, and data saved by d89e31c.
- **Scenes:** editing a farm under a proposal and under an agreed visit, a stale planner, a payback whose debt changes, a cut that lapses, a disabled partner, and an adviser inviting or deleting someone else's account.
- **Not tried:** a real phone, another browser, or a real mail relay.

### Bug
**1. A farmer whose dry period shifts is told to move the visit, when no move that's allowed would help.**
- **Input:** Ann and Bo have agreed to their exchange. Under My farm, Bo changes his dry period to September 1–October 31.
- **Right answer:** a refusal whose advice works if he follows it. NOTES.md says "A refused edit of a farm names only the ways out that are open."
- **What it did:** it said "First ask your partner to move it or call it off." His planner offers only July 1–August 31, and asking for September 10–16 is refused with "You can only go away during your own dry period." He can't add the new period beside the old one, since they touch. Once Ann has accepted a move to August 10–16, his edit gets the same refusal and the same advice.
- **Also after a visit has begun:** on August 1, Ann changes her dry period to December 29–February 27, and is told to "move it or drop it". Only three of the new days can be chosen, and the visit takes five, so a move to December 29 is refused. She's left to think that Bo has to lose his vacation. She can in fact save November 1–February 27, move the visit and then shorten the period, but nothing says so, and meanwhile she's offered to others on days when her herd is in milk.

### For the owner to decide
Each of these follows NOTES.md, and could still hurt a farmer.
1. **A helper who never came can still hold the host to the return visit.** On July 20 Ann asks to record all 14 of Bo's milkings as missed, and he declines. They count as given, she can't drop November alone, and an adviser can't correct either. If he's disabled after the exchange is over, her request says "Waiting for bo to answer", with no hint that he can't.
2. **A payback stands after its debt has gone.** Ann owes Bo 14 milkings and agrees to five days. They then record those 14 as missed. She's still due for all five days unless he agrees otherwise, and he now owes her 15.
3. **A search says "No match can come on those days" when one could.** If the return visit wouldn't fit, as when Bo searches for November 1–December 12, a second line explains, but doesn't name the farm. That's the open question in NOTES.md. If the vacation runs into the farmer's own dry period, nothing explains: Ann finds nobody for October 28–November 2, though a match is dry from September 15 to November 15, and only the first four days need a helper.
4. **A farmer who's sent back still reads their partner's handover notes,** which may say where the keys are. And a host can go from 120 goats to 2,000 under an agreed visit, without the helper's consent.
5. **A match can be one-sided.** If two farmers have one dry day each, and milk once and three times a day, the second isn't shown the first as a match, though the first could propose to them.

### Too small to call bugs
- A search with a two-digit year, such as 06/30/27, lists every match. The field turns red, but the page gives no reason.
- If a partner's farm is waiting for approval, "Suggest other dates" is still offered, and leads to a bare page that says "That farm isn't open to exchanges."
- A name of 80 letters with no space makes a partner's pages wider than a phone. Long real names fit at 320 pixels.

## 2027-01-08, a second review, of 5b976a4
One small bug, in the French. I found no lost data, leak, double booking or wrong sum. The code is the same as in the review above, so its bug is still open. Ann, Bo and their exchange are as they are there.

### What I tried
- **Mail,** through a small local relay: addresses with accents, capitals, `+` or `'`, a mailbox that's refused or full among good ones, and `kill -9` with a mail waiting. That one went five minutes later, and nobody else's was held up.
- **Accounts:** joining, bad codes and passwords in French, a reset link of a farmer who's then disabled, two admins removing each other at once, editing a farm while being disabled, and restarting with a farmer's address or a new one as ADMIN_EMAIL.
- **Saved data:** a store from the first release (bc427b4) with requests open, which read the same and could be accepted, and a tab left open over that upgrade. The server refuses to start on a store that's cut short, missing under DATA_THERE, or from a later release. One behind a link works.
- **The page,** in Chromium: unsaved typing through Back, reload, FR/EN and signing out, one form in two tabs, names and messages that look like markup, six browser languages, time zones from Tahiti to Nouméa, and French in dark mode on a small phone.
- **Scenes:** two requests in a row, disabling and enabling a partner, a proposal whose dates have passed, and an exchange that ends while its page is open.
- **Size:** 504 farms and 3,090 exchanges. The adviser's pages took half a second. With all of those exchanges on one farm, and 90 of them agreed, its Partners and My year took 7 to 8 seconds, which no real farmer would reach.
- **Not tried:** a real phone, another browser, a relay with TLS or a login, and the Dockerfile and out/backup, since `stet deploy` doesn't run with this copy of Stet. `stet release` passed, but couldn't `--verify`.

### Bug
**1. The French page refuses an adviser's screen in English.**
- **Input:** with the page in French, a farmer opens /farms, /overview or /people. Or an admin makes an adviser a farmer while that adviser has Fermes open.
- **Right answer:** a refusal in French, like the one for someone else's exchange. README.md says "The page is in French or English, to suit the browser."
- **What it did:** under the French menu, the heading read "You don't have permission to do that." A reload showed the same.

### For the owner to decide
1. **A second request cancels the first, with no warning.** NOTES.md says that it replaces it, but the page doesn't, and offers both buttons side by side.
   - On November 20, Ann asks to record 4 missed milkings for July, and then 1 for November. Bo accepts. The thread shows her two requests and then "Request accepted", but July's are never recorded. They're shown as even, where with both counts he would owe her 4.
   - On July 12, Bo asks to cut his visit short today, and then to drop November. Ann accepts. He has lost his vacation for good, and is still due at her farm until July 16. The second dialog did show July 10–16, but not that his first request would go.
2. **A farmer who's enabled again isn't told what was called off meanwhile.** Bo is disabled, Ann calls their exchange off alone, and he's enabled again. He gets no email about it, then or later, and it shows only at the bottom of My year, under "Earlier exchanges". He may still be counting on her for November.
3. **Disable takes one click, with no question,** and on a phone it's among the other rows' buttons. From that click his partners can call exchanges off alone, and enabling him doesn't bring back his farm's approval.

### Too small to call bugs
- An exchange that was called off still says "Remainder: ann gives 1 milking more than you" on My year. It isn't counted anywhere.
- In Department, typing "Rhône" and Enter picks Bouches-du-Rhône, and "Loire" offers Indre-et-Loire first. "deux sevres" finds nothing, and nor does "Côtes d’Armor" with a curly apostrophe.
- Going to another tab of My farm empties unsaved handover notes or details. A notice quotes the text, so it can be copied back.
