# Notes

## Open questions
The first three can leave a herd unmilked or a farmer stuck, so they need an answer before release.

- **Who can end an agreed exchange when one farmer can't or won't answer?** Nobody can. The brief only speaks of moving a visit, but calling one off would get round that, so it takes both farmers too. If a farmer is disabled, their partner gets no email, and can't move the exchange, call it off, offer those days to someone else or take them out of their dry period. The page tells them to ask their adviser, who can only enable the account again. An adviser could be allowed to call an exchange off.
- **What if a herd kids early?** Its farmer can't shorten the dry period until their partner agrees to move the visit. Once that visit has begun, not even both farmers can cut it short, though the refusal still says to move it or call it off. Both together could be allowed to end it early, with the milkings that are left shown as a remainder.
- **Should a farmer who's sent back still read their partner's address and instructions?** They do, since the exchange stands, and those may say where the keys are. The partner gets a warning on the page, but no email. The notes could be hidden until the farm is approved again.
- **May a host change their farm under an agreed visit?** They may, if its dates, milkings and parlor still suit. So the farm can move to another department, or grow from 120 goats to 2,000, without the helper's consent. The helper is only warned while it waits for approval, which a larger herd doesn't need. Such edits could be refused until the visit is over.
- **Should an ended exchange still join its two farmers?** It does. After a declined proposal, either can go on writing to the other and seeing their farm and dry dates, even without an approved farm. Only disabling their account stops that. The thread could close with the exchange.
- **Is a hundred requests and messages a day enough for one farmer?** The brief sets no limit, but without one a farmer could flood another. It still lets them cause about 200 emails a day, until an adviser disables them.
- **What if a farmer doesn't turn up?** Nothing records that. A visit counts as done once its last day has passed.
- **Is a remainder paid back?** It's shown, and added up for each farmer, but it doesn't change the size of a later exchange.
- **Should a match count dates that only the other farmer can propose?** Matches and "Up to N days off" count only what the reader can propose, since the proposer's vacation sets the size. So a farmer who milks more often than the other, and has only a day or two free in a row, may be told that no dates suit while the other is shown a match. A partner's proposal can also give a farmer a day more than their own N.

## Who may see and do what
- **A visitor** can sign in, or join as a farmer. They see nothing else.
- **A farmer** has one farm, which only they can edit. Once it's approved, they see the other approved farms, with their dry dates and the days that are still free for an exchange, and can propose one. They see only their own exchanges, and can always see the other farm in each, but its free days only while both farms are approved.
- **An adviser** sees every farm and the dates of every exchange, approves a farm or sends it back, and invites or disables farmers. They can't change an exchange. They may have a farm too.
- **An admin** is an adviser who also gives out roles.

## Rules that always hold
1. A farmer is only ever sent away during their own dry period.
2. A farmer is only ever sent to a parlor that they can run.
3. An exchange balances in milkings. The return visit is the whole number of days that comes closest, and any remainder is shown to both farmers.
4. Every milking that's counted is real: the host's herd is in milk on each day of the visit, and is milked as often as the exchange says.
5. No visit is agreed, moved or called off unless one farmer asks and the other accepts. Until then, the agreed dates stand.
6. Editing a farm never breaks rules 1, 2 or 4 for an agreed visit that hasn't ended.
7. Nobody is booked for two visits on the same day, whether in one exchange or in two.
8. Nobody agrees to a visit in the past, and a visit that has begun is never changed.
9. Dates are only agreed between two approved farms.
10. Only an adviser approves a farm, and never their own. A farm waits for approval again if its name, place, parlors or milkings per day change.
11. A farmer's phone number, address and milking instructions are seen only by them, and by a partner whose exchange with them is agreed and not yet over.
12. An exchange's messages and history are seen only by its two farmers, and are never rewritten. Only those two add to them, each in their own name, and every step adds an entry.
13. An exchange that was declined, withdrawn, called off or completed is never opened again. Its farmers can still write in its thread.
14. A farm is shown as a match exactly when the reader has dates to propose that keep these rules. "Up to N days off" is the longest such vacation.

## Other rules
- "Today" is the date in Paris. A visit is whole days, includes its first and last, starts tomorrow at the earliest, and has begun on its first day.
- The proposer's vacation sets the size, even if the return visit comes first. If two lengths are equally close, the return visit takes the shorter, and it's never less than a day.
- A herd is milked one to three times a day, and is taken to be in milk on any day outside its dry periods.
- A dry period lasts at most a year, and ends between today and two years from now. A farm can have twelve that haven't ended, and those can't overlap or touch. One that has ended is hidden and stands in the way of nothing. Changing them needs no new approval.
- A proposal reserves no days, and is checked again when it's accepted. Two farms have one open proposal at a time.
- An exchange has one open request at a time. Asking for other dates replaces it, whoever made it.
- A farmer can send a hundred proposals, requests and messages a day, in all. Accepting, declining and withdrawing don't count, and are never held back.
- Once a visit has begun, the exchange can't be called off, but its other visit can still be moved, at a length that still balances.
- A farm that's sent back, or whose farmer is disabled, is no longer offered to others, and its agreed exchanges stand. Its partners are shown that it isn't approved, but not why. If the farmer is enabled again, the farm waits for approval.
- Farms are in metropolitan France. Distances are straight lines between the departments' prefectures, to the nearest 10 km.
- A farmer gets an email, in French and English, when their farm is reviewed or their partner does something. It has only a link. A message sends none if it follows its writer's own message or step by less than an hour.
