# Milking Weeks (Semaines de traite)

A relief exchange for French goat farmers. While one herd is dry, its farmer milks for another, who returns the favor when their own herd rests.

Farmers describe their farm and its dry periods, and a cooperative adviser approves it. The app finds the pairs who can cover for each other, and a farmer who already knows their dates can search for who could come then. One picks vacation dates, the return visit is sized to match in milkings, and the other accepts or suggests other dates. If a herd kids early, they can agree to cut a visit short or drop one, and afterward they can agree that some milkings were missed. What one then owes the other is a *debt*, which a one-way visit, a *payback*, can settle. Each exchange has a private thread, and agreeing to it unlocks the partner's phone number and milking instructions. The page is in French or English, to suit the browser. NOTES.md has the rules.

## Starting it
It's written in Stet, and its tests and `stet run --watch` need Node 22.15 or later. A few tests also need Chromium.

    ADMIN_EMAIL=you@example.com ADMIN_PASSWORD=… stet run --watch    # http://127.0.0.1:8081
    stet prove --thorough && stet test --thorough --scripts          # checks everything

Sign in as that admin to approve farms, or to invite advisers under People. Farmers join by themselves, with a mailed code, which `stet run` prints. The server also starts with no settings, but then nobody can approve a farm. Admins can demote or disable each other.

## What's proved
The proofs are about the server and the search's filter. They trust Stet's store, take as given today's date and who is signed in with what role, and say nothing of a call that panics. That the page shows the right thing is only tested.

Several rules say that one farmer *accepts* what the other asked for. What's proved is that only the farmer who was asked can make the change, and only to what was asked. It's only tested that nothing but Accept does so, and that Accept is refused if the request has changed since they saw it.

**Saved data.** These hold for every change that the server can make, starting from an empty store. They don't cover rows that another release saved.
- On every day of an agreed visit that hasn't ended, the helper's herd is dry, the host's is in milk and is milked as often as was counted, and the helper can run the parlor. Editing a farm can't undo that, or move the host's farm to another department.
- No farmer has two agreed visits that share a day, whether in one exchange or in two.
- Agreed days appear, change or go only when one of the two farmers accepts what the other asked for, except that a farmer can give days up alone while the other's farm is *closed*. Disabling a farmer closes their farm and enabling them ends that, which is only tested.
- Nobody closes the farm of a partner whose agreed exchange with them isn't over.
- A farm doesn't change department while it has an open proposal.
- New dates are only agreed while both farms are approved.
- No day up to and including today is ever added to a visit or taken from it. A visit that has begun can only be cut short.
- An ordinary exchange's dates balance until days are given up, which can only happen once a visit has begun. After that, neither visit grows, and one that's moved keeps its length.
- A payback is only agreed if its helper is the farmer who owes, and for no more days than come closest to the debt. That debt counts every payback agreed before. Once agreed, a payback never grows or changes direction, and keeps its length unless it's cut short. No exchange turns into a payback, or stops being one.
- A count of missed milkings changes only when one of the two farmers accepts the number that the other asked for. It's for an agreed visit that has ended, is no more than that visit had, and changes no date or status.
- An exchange that was declined, withdrawn or called off never changes again. In a completed one, only the missed milkings and a request about them can.
- Only its farmer edits a farm or its handover notes. Only an adviser approves a farm, never their own, and it doesn't stay approved if its name, place, parlors or milkings per day change.
- Two different dry periods of a farm never overlap or touch.
- Nothing in a thread is ever edited or removed. Only the exchange's two farmers add to it, each in their own name and at the true time. Every change to an exchange adds an entry, but that it names the right step is only tested.
- A farmer can send at most a hundred proposals, requests and messages a day, which is their *daily limit*. A step that closes a request needn't count.

**Sizing.** The return visit is the whole number of days that comes closest in milkings, and at least one. The remainder is the true difference in milkings over the days that are kept, less those that were missed. In an ordinary exchange, until days are given up or milkings are missed, it's less than one day of the return visit. A plan that's sent to the server is checked against that size at run time, on every call.

**Giving up days.** A *cut* drops the visit that's still to come once the other has begun, or ends the one under way early, today at the soonest.
- A cut never adds or moves a day. Dropping a visit leaves the other as it was. Ending one early gives a later one the closest whole number of days, unless that would lengthen it, and leaves an earlier one alone.
- Either farmer can ask for a cut, within the daily limit, whether or not the farms are approved. The other can accept it for as long as its dates allow.
- While their partner's farm is closed, a farmer can make a cut alone, or call off an exchange that hasn't begun, within the daily limit. They can change no dates alone otherwise.

**Debts.** A farmer is sent each of their debts that isn't zero, and no others. Each is the true difference in milkings over the two farmers' completed exchanges and agreed paybacks, less those that were missed, so their partner is sent the same.
- A payback is *fair* if the debt allows it, and its one visit passes the tests under Finding pairs. The days that are offered for one are exactly the fair ones.
- Proposing one is refused exactly when it isn't fair, the two farms already have a proposal open, or its farmer has reached the daily limit. While it stays fair, the other can accept it.
- Within the daily limit, a farmer can ask to record missed milkings exactly when the visit was agreed and has ended, and the number fits in it and is new. Their partner can accept that, even if the exchange is over or a farm isn't approved.

**Finding pairs.** Dates are *fair* if they balance, both farms are approved, and each visit starts after today, suits both herds and the parlor, and clashes with nothing that either farmer has agreed.
- A farmer whose farm is approved is sent every other approved farm, and no others. One is a match exactly when they have fair dates to propose to it. Rarely, only the other farmer has any (rule 15 in NOTES.md).
- The dates that a match offers are exactly the fair ones. Its suggested dates are fair, and its days off are the longest fair vacation that the reader can propose.
- A search keeps a match exactly when that vacation and some return visit would be fair, and finds such a return visit for the planner. So on every day of the vacation, whoever is listed has a dry herd and no agreed visit, and can run the parlor. That's as of when the server sent the list. Someone who could come is left out if there's no room for the return visit.
- A proposal is refused exactly when its dates aren't fair, the two farms already have one open, or its farmer has reached the daily limit. While its dates stay fair, the farmer who was asked can accept it. That it's saved with the dates and the partner that were chosen is only tested, as it is for a payback.
- As long as neither visit of an ordinary exchange has begun, either farmer is offered exactly the fair dates for a move.
- The free days that a match, a payback or a move offers are only worked out for two approved farms.

**Privacy.** The server only opens a farmer's handover notes for them, or for a partner whose agreed exchange with them isn't over. It only opens a thread for the exchange's two farmers, which includes looking on behalf of a disabled one for days that they've lost. Anyone else who asks for the notes learns nothing about them, even from a refusal. That nothing passes on notes or messages once they're opened is only tested.

## What's only tested
- That fair requests succeed, apart from making and accepting a proposal, a payback, a cut or a count of missed milkings. That each refusal, and each farm that isn't a match, gives the right reason.
- Moving one visit once the other has begun, and other dates for a payback.
- That a farmer is told before they replace an open request, and that the thread marks it. src/replacing.tests tries every control of an exchange against each kind of request.
- The debt that a payback would leave, as it's shown beforehand. src/debt_model.tests also compares the debt with a plain model, over generated steps.
- That the ways out which a refused edit suggests do work. src/advice_model.tests tries every move on drawn calendars, and expects one to be suggested exactly when it works.
- That a farm can change department once its visits have ended and its proposals are settled. That a partner can be disabled by someone else, or once the exchange is over.
- That searching reserves nothing, changes nothing and tells nobody. It filters the list that the page already has, and calls nothing. Its counts and messages, which src/search_model.tests compares with a day-by-day model, and that its dates last through Back and a reload.
- Distances, and the order of the matches. The prefectures' positions are approximate, and only a few distances are tested.
- Today's date in Paris, the other limits on dry periods, and that one which is over gets in nobody's way.
- Who can see an exchange, or a farm outside the list of partners. Signing in, and who can give out roles.
- That no route gives away notes, messages, another pair's debt, an email address or why a farm was sent back. Timing isn't tested.
- Stale screens, people acting at once, lost replies, restarts and email. src/notices.tests compares the emails that a farmer gets on being enabled with a plain model.
- Everything on the page. Whose visit is whose, the remainder, the debt and the totals are read back from both farmers' sides, in both languages. French scenes go from registering a farm to ending an exchange, but leave out signing in, most of accounts, handover notes and sending a farm back. test/french.sh fails if a sentence that's marked for translation has no French, but can't see one that isn't marked. Nor does it see every refusal that Stet's server words by itself, so src/refusals.tests provokes those that are known. src/advice.tests looks up the advice on a refused edit. No test can tell whether the French is good.

## Limits
- **A helper who never came can decline to record the missed milkings.** They then count as given, and the helper can still hold the host to the return visit. An adviser can't correct that.
- **An agreed payback stands after its debt has gone,** as it may if missed milkings are recorded later. It then takes both farmers to call it off, and if it goes ahead, it makes a debt the other way.
- **A refused edit of a farm doesn't name the visit that's in the way.** If the edit spoils several, it advises on one at a time.
- With only a day or two free, one farmer may see a match that the other doesn't.
- A host can change their town or the size of their herd under an agreed visit, without asking the helper.
- Advisers aren't shown debts, but they see each exchange's milkings, and could add those up.
- Farms have to be in metropolitan France, and be milked one to three times a day.
- A dry period lasts at most a year, and ends within the next two. A farm can have twelve that haven't ended, and those can't overlap or touch.
- Two farms can have one proposal open at a time. A farmer can send a hundred proposals, requests and messages a day, which is their *daily limit*.
- No French speaker has checked the French, and the page has only been tried in Chromium. Stet's pages are themselves experimental.

## Finding your way
- share/ has what the page and the server both use. Start with plans.stet, which sizes the return visit, and schedules.stet, which has an exchange's visits and how they're cut.
- src/ is the server. state.stet has the data and its rules, guarantees.stet what must never happen, fairness.stet what has to be allowed, true_debts.stet what a debt is, and access.stet who may see what.
- site/ is the page, and site/catalogs/fr.json is its French. `stet build` lists any sentence that's missing there, apart from a few of Stet's own refusals, whose entries have to stay though it doesn't ask for them.

The page uses Stet's look, data tables, dialogs, toasts, tabs, menus, tooltips, combobox and icons. MultiSelect is left out, since six kinds of parlor are easier to see as checkboxes. Matches are cards and not table rows, so that each has room for a timeline, and People is the starter's list. The search uses the browser's own date fields. The timeline and the calendar are written by hand, since this copy of Stet has no chart or date picker.

## Putting it online
For a hosting service, run `stet release --verify --target x86_64-linux-gnu` and then `stet deploy docker`, which adds a Dockerfile and out/backup. Ship everything in out/, and give it these settings. `stet doc DEPLOY BACKUPS` has the rest.
- HOST=0.0.0.0 serves other machines, and PORT is 8080 by default. HOSTS lists the names that people call it by, separated by commas, such as notes.example.com or a router's nas.lan or nas.fritz.box. The server refuses any other, apart from an address or a local name such as localhost.
- STET_BEHIND_PROXY=https says that a proxy in front of it handles TLS. With no proxy, as on a local network, set it to `none`. Passwords and cookies then travel unencrypted.
- DATA is the folder that it saves in, which has to be on a disk that lasts. After the first start, set DATA_THERE=1, so that it won't start empty if that disk is missing. Back it up with `out/backup --from FOLDER --to NEW_FOLDER`, and never with cp.
- ADMIN_EMAIL and ADMIN_PASSWORD add an admin. Use an address that's yours, since its mail can reset the password. If no admin can sign in, a new address adds another.
- SMTP is the mail relay's HOST:PORT, and SMTP_LOGIN is user:password@HOST if it needs a login. MAIL_FROM is the sender's address, and SITE_URL is where a mail's links lead.
