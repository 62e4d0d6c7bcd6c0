# Notes
There's no open question about the spec. These rules are in addition to SPEC.md and README.md, which also says what a *cut*, a *debt* and a *payback* are.

## Rules that always hold
1. A farmer is only ever sent away during their own dry period, to a parlor that they can run.
2. Every milking that's counted is real: the host's herd is in milk on each day of the visit, and is milked as often as the exchange says.
3. An ordinary exchange's dates balance in milkings until days are given up. The return visit is the whole number of days that comes closest. The remainder that both farmers see is the true difference in milkings over the days that are kept, however large, leaving out those that both agreed were missed.
4. No visit is agreed or changed unless one farmer asks and the other accepts. Until then, the agreed dates stand. The one exception is that a disabled farmer's partner may give up days alone.
5. Editing a farm never breaks rule 1 or 2 for an agreed visit that hasn't ended. Nor does a farm change department until every agreed visit to it has ended, or while it has an open proposal, made or received.
6. Whatever a refused edit tells a farmer to do about a visit, they can do it, within the daily limit, and that visit then no longer stops the edit.
7. Nobody is booked for two visits on the same day, whether in one exchange or in two.
8. Nobody agrees to a visit in the past, and a visit that has begun is never moved. A cut only removes days after today, and never adds or moves one.
9. New dates are only agreed between two approved farms. Giving up days and recording missed milkings need no approval.
10. Only its farmer edits a farm. Only an adviser approves one, and never their own. It waits for approval again if its name, place, parlors or milkings per day change.
11. Someone who isn't signed in sees no farm. A farmer sees the other approved farms once their own is approved, and can always see the other farm in each of their exchanges. They see a farm's free days only while both are approved. Only its two farmers and the advisers see an exchange, and an adviser can't change one.
12. A farmer's phone number, address and milking instructions are seen only by them, and by a partner whose exchange with them is agreed and not yet over, even if that partner's farm is no longer approved.
13. An exchange's messages and history are seen only by its two farmers, and are never rewritten. Only those two add to them, each in their own name, and every step adds an entry.
14. An exchange that was declined, withdrawn, called off or completed is never opened again, though its farmers can still write in its thread.
15. A farm is shown as a match exactly when the reader has dates to propose that keep these rules, and "Up to N days off" is the longest such vacation.
16. A search lists a match exactly when that vacation could be proposed to them, so whoever is listed can milk on every one of its days. Searching reserves nothing, changes nothing, and tells nobody.
17. Both farmers see the same debt, and no other farmer sees it. It's the true difference in the milkings that each has given the other, over their completed exchanges and their agreed paybacks, past or to come, leaving out those that both agreed were missed.
18. A payback is only ever agreed from the farmer who owes, for no more days than the debt then allows, so nothing is paid back twice.
19. Recording missed milkings takes both farmers, and never changes a date.
20. An exchange has one open request at a time. Any new request replaces it, whoever made it, and acting alone ends it. Once the exchange is agreed, the farmer is first told which request will go and whose it is, and can back out, and the thread then marks that request as replaced.
21. No adviser or admin disables a farmer with whom they have an agreed exchange that isn't over.

## Other rules
### Days and farms
- "Today" is the date in Paris. A visit is whole days, and includes its first and last. It starts tomorrow at the earliest, has begun on its first day, and is done once its last day has passed. An exchange is over, and shown as completed, once no day of it is left.
- A herd is taken to be in milk on any day outside its dry periods. A dry period that has ended is hidden and stands in the way of nothing, and changing one needs no new approval.
- Distances are straight lines between the departments' prefectures, to the nearest 10 km.
- A farm that's sent back, or whose farmer is disabled, is no longer offered to others, and its agreed exchanges stand. Its partners are shown that it isn't approved or that its farmer is disabled, but not why. If the farmer is enabled again, the farm waits for approval.
- A refused edit advises on the oldest exchange that it spoils, starting with the proposer's vacation. It suggests simply moving the visit only if that could be done now, at its present length, to days that also suit the edit. If only the new dry days have room, it gives three steps: save the old and new dry days together, move the visit, and take the old days off. It suggests no move if a farm isn't approved, or if those days couldn't be saved together. A change of department is refused for an agreed visit before it's refused for an open proposal.

### Searching
- A search takes a first and a last day, which can be the same, and does nothing until it has both. If the last is before the first, or else the first isn't after today, the page says so and lists every match. A farmer with no match isn't offered a search.
- A search counts the matches that it lists, and those who are free then but have no room for the return visit. If it lists nobody, it gives the dates of the earliest of the farmer's own agreed visits that's in the way, or else of their dry periods. It says that no match can come only if their own dates are clear and no match is free. A match with an open proposal leads to that proposal.
- A search's dates last through a reload, Back and a change of language, but the Partners link in the menu starts afresh. The planner opens on them, with the return visit in the middle of the longest run of free days. If they're no longer possible, it shows them and says so, and never puts others in their place.

### Requests
- The proposer's vacation sets the size, even if the return visit comes first. If two lengths are equally close, a return visit or a payback takes the shorter.
- A proposal reserves no days. Every request is checked again when it's accepted, so a cut can't be once its new last day has passed, or the visit to drop has begun.
- A request lapses when its exchange is over, unless it's about missed milkings. One that has lapsed gets no warning or mark when another is made.
- Acting alone counts toward the daily limit. Accepting, declining and withdrawing don't, and are never held back.
- Once a visit has begun, the exchange can't be called off. Its other visit can still be moved, at a length that still balances, or dropped, after which it counts no milkings and can't be brought back.
- When the visit under way is cut short, one that's still to come keeps its first day. Days that are given up are free again, and bind neither farm.
- While a farmer is disabled, their partner has to confirm before giving up days alone, and the thread says that they did it alone.

### Paybacks and missed milkings
- Either farmer can propose a payback, and the farms needn't be a match, so only the helper has to know the other's parlor. If the closest whole number of days to the debt is zero, there's none.
- Until a payback is agreed, other dates can change its length and its direction. Once agreed, it can be moved, called off before it begins, or cut short, and the days that are given up are owed again.
- A payback has no remainder. Its farmers see the debt that it would leave, and it's marked in the calendar, the totals and the adviser's list.
- A count of missed milkings replaces the earlier one, which starts at zero. A farmer can accept one that their partner made before being disabled.
- Missed milkings are shown with their visit, and don't count in the totals or the adviser's figures.

### My year and email
- On My year, "Waiting for your answer" comes before the first steps. Once a farmer has made or received any proposal, only the steps that are left are shown.
- A farmer gets an email, in French and English, when their farm is reviewed or their partner does something. They also get one when a partner in an agreed exchange that isn't over is disabled or sent back, and if there are several such exchanges, it leads to the oldest. An email has only a link. A message sends none if it follows its writer's own message or step by less than an hour.
- A disabled farmer gets no email. On being enabled, they get one for each exchange in which a partner gave up days alone meanwhile, and for no others. If it was an earlier release that disabled them, that takes in any earlier time that they were disabled too.
