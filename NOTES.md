# Notes

## Open questions
- **Should a refused edit say which visit is in the way?** For now it doesn't, and its advice is about one visit at a time. That only matters if an edit spoils several, when a farmer may try the advice on the wrong one.

## Who may see and do what
- **A visitor** can sign in, or join as a farmer. They see nothing else.
- **A farmer** has one farm, which only they can edit. Once it's approved, they see the other approved farms, with their dry dates and the days that are still free for an exchange, and can propose one. They see only their own exchanges and debts, and can always see the other farm in each, but its free days only while both farms are approved.
- **An adviser** sees every farm and the dates of every exchange, approves a farm or sends it back, and invites or disables farmers. They can't change an exchange. They may have a farm too, and still see each exchange's milkings, though debts could be added up from them.
- **An admin** is an adviser who also gives out roles.

## Rules that always hold
1. A farmer is only ever sent away during their own dry period.
2. A farmer is only ever sent to a parlor that they can run.
3. An ordinary exchange's dates balance in milkings until days are given up. The return visit is the whole number of days that comes closest. The remainder that both farmers see is the true difference in milkings over the days that are kept, however large, leaving out those that both agreed were missed.
4. Every milking that's counted is real: the host's herd is in milk on each day of the visit, and is milked as often as the exchange says.
5. No visit is agreed or changed unless one farmer asks and the other accepts. Until then, the agreed dates stand. The one exception is that a disabled farmer's partner may give up days alone.
6. Editing a farm never breaks rules 1, 2 or 4 for an agreed visit that hasn't ended. Nor does a farm change department until every agreed visit to it has ended, or while it has an open proposal, made or received.
7. Nobody is booked for two visits on the same day, whether in one exchange or in two.
8. Nobody agrees to a visit in the past, and a visit that has begun is never moved. Cutting short or dropping only removes days after today, and never adds or moves one.
9. New dates are only agreed between two approved farms. Giving up days needs no approval.
10. Only an adviser approves a farm, and never their own. A farm waits for approval again if its name, place, parlors or milkings per day change.
11. A farmer's phone number, address and milking instructions are seen only by them, and by a partner whose exchange with them is agreed and not yet over. That includes a partner who's been sent back, since the herd needs milking.
12. An exchange's messages and history are seen only by its two farmers, and are never rewritten. Only those two add to them, each in their own name, and every step adds an entry.
13. An exchange that was declined, withdrawn, called off or completed is never opened again. Its farmers can still write in its thread and see each other's farm, and if it was completed, record missed milkings.
14. A farm is shown as a match exactly when the reader has dates to propose that keep these rules. "Up to N days off" is the longest such vacation. So with only a day or two free, one farmer may see a match that the other doesn't. Debts and paybacks make no match, and don't size a return visit.
15. Both farmers see the same debt, and no other farmer sees it. It's the true difference in the milkings that each has given the other, over their completed exchanges and their agreed paybacks, past or to come, leaving out those that both agreed were missed.
16. A payback is only ever agreed from the farmer who owes, for no more days than the debt then allows, so nothing is paid back twice.
17. Recording missed milkings takes both farmers, and never changes a date or reopens an exchange.
18. No adviser or admin disables a farmer with whom they have an agreed exchange that isn't over.
19. Whoever is listed for a farmer's dates can milk for them on every one of those days.
20. Searching reserves nothing, changes nothing, and tells nobody.
21. On an agreed or completed exchange, a farmer never replaces an open request without being told first.
22. Whatever a refused edit tells a farmer to do about a visit, they can do it, within the daily limit on requests, and that visit then no longer stops the edit.

## Other rules
- "Today" is the date in Paris. A visit is whole days, includes its first and last, starts tomorrow at the earliest, and has begun on its first day.
- The proposer's vacation sets the size, even if the return visit comes first. If two lengths are equally close, the return visit takes the shorter, and it's never less than a day.
- A herd is milked one to three times a day, and is taken to be in milk on any day outside its dry periods.
- A dry period lasts at most a year, and ends between today and two years from now. A farm can have twelve that haven't ended, and those can't overlap or touch. One that has ended is hidden and stands in the way of nothing. Changing them needs no new approval.
- A search of Partners takes a first and a last day, which can be the same. It keeps the matches to whom that vacation could be proposed, in their usual order, and counts them. A match with an open proposal is kept on the same terms, and leads to that proposal.
- A match who is free on those days stays out of the list if the return visit wouldn't fit. A line says how many are left out for that reason, and if nobody is listed, it's the only line.
- If a search overlaps the farmer's own agreed visits, as host or helper, it gives the dates of the earliest of them. Otherwise it does the same for their dry periods. It says that no match can come only if their own dates are clear and no match is free.
- Until both days are filled in, nothing is searched and nothing is said. If the last is before the first, or else the first isn't after today, the page says so and lists every match. A farmer with no match isn't offered a search.
- A search's dates are in the page's address, so they last through a reload, Back and a change of language. The Partners link in the menu starts afresh. The planner opens on them, with the return visit in the middle of the longest run of free days. If they're no longer possible, it shows them and says so, and never puts others in their place.
- A proposal reserves no days, and is checked again when it's accepted. Two farms have one open proposal at a time.
- An exchange has one open request at a time. Any new request replaces it, whoever made it, and acting alone ends it. The farmer is first told which request will go and whose it is, and can back out. The thread then marks that request as replaced. Other dates for a proposal get no warning or mark, and nor does a request that lapsed when its exchange ended.
- A farmer can send a hundred proposals, requests and messages a day, in all. Accepting, declining and withdrawing don't count, and are never held back. Acting alone does count.
- Once a visit has begun, the exchange can't be called off. Its other visit can still be moved, at a length that still balances, or dropped, after which it counts no milkings and can't be brought back.
- The visit under way can be cut short, to a last day from today until the day before its present one. If the other visit is still to come, it keeps its first day and shrinks to the closest whole number of days, sized as a return visit is. It can then only be moved at that length. If it's over or dropped, it stays so.
- A request can't be accepted once its new last day has passed, or the visit to drop has begun.
- Days that are given up are free again, and bind neither farm. An exchange is over, and shown as completed, once no day of it is left.
- While a farmer is disabled, their partner in an open exchange is told so, but not why. After confirming, the partner can call it off, cut it short or drop a visit alone, on the same dates as they could ask to, and the thread says so. A farm that's sent back or waiting gives no such right.
- A payback is an exchange with one visit, by the farmer who owes. Either can propose it, and the farms needn't be a match, so only the helper has to know the other's parlor. It lasts from one day up to the whole number of days closest to the debt, at the host's milkings per day, and the shorter on a tie. If that's zero days, there's none.
- Until a payback is agreed, its length and direction are checked against the debt at each step, and other dates can change both. Once agreed, it stands whatever the debt becomes, and can be moved at the same length, called off before it begins, or cut short. Days that are given up are owed again. A payback never becomes an ordinary exchange, or the reverse.
- A payback has no remainder. Its farmers see the debt that it would leave, and it's marked in the calendar, the totals and the adviser's list.
- Once an agreed visit has ended, either farmer can ask to record how many of its milkings were missed, from zero to all. The number replaces the earlier one, which starts at zero, and has to differ from it. It needs no approved farm, and it's the only request that can be made or answered once the exchange is over. A farmer can accept one that their partner made before being disabled.
- Missed milkings are shown with their visit, and don't count in the remainder, the debt, the totals or the adviser's figures. They change no sizing, and no count of days.
- A host may change their town or the size of their herd under an agreed visit.
- If both an agreed visit and an open proposal stop a change of department, the farmer is told of the visit first.
- A refused edit of a farm names only the ways out that are open. It suggests simply moving a visit only if that could be done now, at its present length, to days that also suit the edit. If only the new dry days have room, it gives three steps: save the old and new dry days together, move the visit, and take the old days off. It suggests no move if a farm isn't approved, or if those days couldn't be saved together, as when they'd last over a year, make a thirteenth period or spoil another visit.
- If an edit spoils several visits, its advice is about one at a time, starting with the oldest exchange and its proposer's vacation.
- A visit counts as done once its last day has passed. An ordinary exchange adds to the debt only once it's over.
- A farm that's sent back, or whose farmer is disabled, is no longer offered to others, and its agreed exchanges stand. Its partners are shown that it isn't approved, but not why. If the farmer is enabled again, the farm waits for approval.
- On My year, "Waiting for your answer" comes before the first steps. Once a farmer has had an exchange, only the steps that are left are shown. Any proposal that they made or received counts as one, whatever became of it.
- Farms are in metropolitan France. Distances are straight lines between the departments' prefectures, to the nearest 10 km.
- A farmer gets an email, in French and English, when their farm is reviewed or their partner does something. They also get one when a partner in an agreed exchange that isn't over is disabled or sent back, and if there are several such exchanges, it leads to the oldest. An email has only a link. A message sends none if it follows its writer's own message or step by less than an hour.
- A disabled farmer gets no email. On being enabled, they get one for each exchange in which a partner gave up days alone meanwhile, and for no others. If it was an earlier release that disabled them, that takes in any earlier time that they were disabled too.
