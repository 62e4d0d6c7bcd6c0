# Milking Weeks (Semaines de traite)

Dairy goats have to be milked every day, except during the herd's *dry period*, so their farmers can rarely take a vacation. This web app lets a cooperative pair French farmers whose herds are dry at different times of year. While one herd is dry, its farmer goes and milks for the other, who returns the favor later.

Farmers describe their farm and its dry periods, and an adviser approves it. The app then shows who can cover for whom, and a farmer who already knows their dates can search for who could come then. One farmer picks a vacation, and the app sizes the return visit to have about as many milkings. The other accepts, or suggests other dates. Each exchange has a private thread of messages, and once it's agreed, each farmer can see the other's phone number and milking instructions.

Plans change, so two farmers can also agree to move a visit or to call the exchange off. Once a visit has begun, they can make a *cut*, which either ends the visit under way early, today at the soonest, or drops the one that's still to come. After a visit, they can agree that some of its milkings were missed. What one then owes the other is a *debt*, which can be settled by a one-way visit, called a *payback*.

An adviser sees every farm and the dates of every exchange, approves a farm or sends it back, invites or disables farmers, and may have a farm too. An admin is an adviser who also gives out roles, and admins can demote or disable each other. The page is in French or English, to suit the browser. NOTES.md has the rules in full.

## A first exchange
The app is written in Stet. Its tests and `stet run --watch` need Node 22.15 or later, and a few tests also need Chromium. Start the server from this folder:

    ADMIN_EMAIL=admin@example.com ADMIN_PASSWORD=goats-rest-in-winter stet run --watch

Open http://127.0.0.1:8081/?lang=en. You'll play three people in turn, and can sign each one out from the menu under their name. **Every date below is in next year,** whichever year that is.

| Field | Ann | Bo |
|-|-|-|
| Email | ann@example.com | bo@example.com |
| Name | Ann | Bo |
| Password | alpines-and-saanens | alpines-and-saanens |
| Farm name | Les Aubiers | La Combe |
| Town | Melle | Vivonne |
| Department | 79 Deux-Sèvres | 86 Vienne |
| Goats in milk | 120 | 90 |
| Milkings per day | 2 milkings a day | 3 milkings a day |
| Your parlor | Parallel parlor | Parallel parlor |
| First dry day | November 1 | July 1 |
| Last dry day | December 31 | August 31 |

1. **Ann joins.** Choose "Create an account", fill in her email, name and password, and press "Join". No mail is really sent, so copy the code that the server prints in the terminal into "Code", and press "Join" again.
2. **Ann describes her farm.** Choose "Describe my farm", and fill it in from the table. Tick "Parallel parlor" among those that she can run, and press "Save my farm". Then enter her first and last dry day, and press "Add a dry period". Sign out.
3. **Bo does the same,** with his column of the table, and signs out.
4. **The admin approves both farms.** Sign in with the address and the password in the command above. Open each farm that's waiting, and press "Approve this farm". Sign out.
5. **Ann proposes her vacation.** Sign in as Ann, and choose "Partners". It lists La Combe, with "Up to 62 days off". Choose "Propose dates", and set "First day" to July 10, "Last day" to July 16, and "Starts on" to November 8. Her vacation comes to "7 days × 2 = 14 milkings". Bo milks three times a day, so her return visit is sized to November 8–12, which is "5 days × 3 = 15 milkings". The page says "Remainder: you give 1 milking more than Bo." Press "Send these dates", and sign out.
6. **Bo accepts.** Sign in as Bo, and open the exchange under "Waiting for your answer". It says "Remainder: Ann gives 1 milking more than you." Press "Accept", and it's marked "Agreed". "My year" now shows him 5 days off to come, 15 milkings that he gets and 14 that he gives.

The server also starts with no settings, but then there's no admin, and nobody can approve a farm. An admin can invite advisers under "People".

## What's proved and what's only tested
These are the main things that are proved of the server, for any calls that are made to it, starting from an empty store:
- A farmer is only sent away during their own dry period, to a parlor that they can run, and is never booked twice on one day. Editing a farm can't undo that.
- Agreed dates change only to what one farmer asked for, and only by the other's doing. The exception is that a farmer can give up days alone while their partner's farm is closed, as it is when that partner is disabled. No day that has come is added to a visit or taken from it.
- An ordinary exchange's dates balance in milkings until days are given up. Its remainder is the true difference, and so is a debt. A payback is only agreed from the farmer who owes, and for no more days than come closest to the debt.
- The dates that a match offers are exactly those to come that balance, suit both farms and are free for both farmers.
- Handover notes are opened only for their farmer and a partner in an agreed exchange that isn't over, and a thread only for its two farmers.

What the page shows is only tested. So are the French, email, signing in and roles, the reasons given for a refusal, and data that an earlier release saved. The proofs trust Stet's store, and take as given today's date and who is signed in. The last two sections of this file give the full account. This checks everything, and takes several minutes:

    stet prove --thorough && stet test --thorough --scripts

## Limits
- **A helper who never came can decline to record the missed milkings.** They then count as given, and the helper can still hold the host to the return visit. An adviser can't correct that.
- **An agreed payback stands after its debt has gone,** as it may if missed milkings are recorded later. It then takes both farmers to call it off, and if it goes ahead, it makes a debt the other way.
- **A refused edit of a farm doesn't name the visit that's in the way.** If the edit spoils several, it advises on one at a time.
- With only a day or two free, one farmer may see a match that the other doesn't.
- A host can change their town or the size of their herd under an agreed visit, without asking the helper.
- Advisers aren't shown debts, but they see each exchange's milkings, and could add those up.
- Farms have to be in metropolitan France, and be milked one to three times a day.
- A dry period lasts at most a year, and ends within the next two. A farm can have twelve that haven't ended, and those can't overlap or touch.
- Two farms can have one proposal open at a time. A farmer can send a hundred proposals, requests and messages a day, which is their *daily limit*.
- No French speaker has checked the French, and the page has only been tried in Chromium. Stet's pages are themselves experimental.

## Putting it online
For a hosting service, run `stet release --verify --target x86_64-linux-gnu` and then `stet deploy docker`, which adds a Dockerfile and out/backup. Ship everything in out/, and give it these settings. `stet doc DEPLOY BACKUPS` has the rest.
- HOST=0.0.0.0 serves other machines, and PORT is 8080 by default. HOSTS lists the names that people call it by, separated by commas, such as notes.example.com or a router's nas.lan or nas.fritz.box. The server refuses any other, apart from an address or a local name such as localhost.
- STET_BEHIND_PROXY=https says that a proxy in front of it handles TLS. With no proxy, as on a local network, set it to `none`. Passwords and cookies then travel unencrypted.
- DATA is the folder that it saves in, which has to be on a disk that lasts. After the first start, set DATA_THERE=1, so that it won't start empty if that disk is missing. Back it up with `out/backup --from FOLDER --to NEW_FOLDER`, and never with cp.
- ADMIN_EMAIL and ADMIN_PASSWORD add an admin. Use an address that's yours, since its mail can reset the password. If no admin can sign in, a new address adds another.
- SMTP is the mail relay's HOST:PORT, and SMTP_LOGIN is user:password@HOST if it needs a login. MAIL_FROM is the sender's address, and SITE_URL is where a mail's links lead.

Back up before you upgrade. This release converts the exchanges that an earlier one saved, and the earlier one can't open the data afterward.

## Finding your way
- share/ has what the page and the server both use. Start with plans.stet, which sizes the return visit. Then schedules.stet has an exchange's visits and how they're cut, and terms.stet has the five kinds of request and what each does.
- src/ is the server. state.stet has the saved data, exchanges.stet has the steps that farmers take, booking.stet decides whether each is allowed, and access.stet says who may see what.
- That code is proved against files that are written apart from it. state_rules.stet has the rules that every change has to pass, guarantees.stet has what must never happen, fairness.stet has what must be allowed, and true_debts.stet says what a debt is.
- The tests are in src/ and share/, and fixtures.tests has the helpers that they share. A file whose name ends in _screens.tests is the page's half of a subject.
- To try a screen or take its picture, give `stet eval src/main.stet` a line such as `joined("ann").open_tab("/").screenshot("home")`. It has the tests' admin, who is `signed_in("admin")`, and their helpers. `stet doc WEB.trying` has more.
- site/ is the page, and site/catalogs/fr.json is its French. `stet build` lists any sentence that's missing there, apart from the advice on a refused edit and a few of Stet's own refusals, whose entries have to stay though it doesn't ask for them.

The page uses Stet's look, data tables, dialogs, toasts, tabs, menus, tooltips, combobox and icons. MultiSelect is left out, since six kinds of parlor are easier to see as checkboxes. Matches are cards and not table rows, so that each has room for a timeline, and People is the starter's list. The search uses the browser's own date fields. The timeline and the calendar are written by hand, since this copy of Stet has no chart or date picker.

## The proofs, in detail
The proofs are about the server and the search's filter. They trust Stet's store, take as given today's date and who is signed in with what role, and say nothing of a call that panics. That the page shows the right thing is only tested.

Several rules say that one farmer *accepts* what the other asked for. What's proved is that only the farmer who was asked can make the change, and only to what was asked. It's only tested that nothing but Accept does so, and that Accept is refused if the request has changed since they saw it.

### Saved data
These hold for every change that the server can make, starting from an empty store. They don't cover rows that another release saved, or how those are converted.
- On every day of an agreed visit that hasn't ended, the helper's herd is dry, the host's is in milk and is milked as often as was counted, and the helper can run the parlor. Editing a farm can't undo that, or move the host's farm to another department.
- No farmer has two agreed visits that share a day, whether in one exchange or in two.
- Agreed days appear, change or go only when one of the two farmers accepts what the other asked for, except that a farmer can give days up alone while the other's farm is *closed*. Disabling a farmer closes their farm and enabling them ends that, which is only tested.
- Nobody closes the farm of a partner whose agreed exchange with them isn't over.
- A farm doesn't change department while it has an open proposal.
- New dates are only agreed while both farms are approved.
- No day up to and including today is ever added to a visit or taken from it. A visit that has begun can only be cut short.
- An ordinary exchange's dates balance until days are given up, which can only happen once a visit has begun. After that, neither visit grows, and one that's moved keeps its length.
- A payback is only agreed if its helper is the farmer who owes, and for no more days than come closest to the debt. That debt counts every payback agreed before. Once agreed, a payback never grows or changes direction, and keeps its length unless it's cut short. No exchange turns into a payback, or stops being one.
- A count of missed milkings changes only when one of the two farmers accepts the number that the other asked for. It's for an agreed visit that has ended, is no more than that visit had, and changes no date or status.
- An exchange that was declined, withdrawn or called off never changes again. In a completed one, only the missed milkings and a request about them can.
- Only its farmer edits a farm or its handover notes. Only an adviser approves a farm, never their own, and it doesn't stay approved if its name, place, parlors or milkings per day change.
- Two different dry periods of a farm never overlap or touch.
- Nothing in a thread is ever edited or removed. Only the exchange's two farmers add to it, each in their own name and at the true time. Every change to an exchange adds an entry, but that it names the right step is only tested.
- A farmer can't go over the daily limit. A step that closes a request needn't count.

### Sizing
The return visit is the whole number of days that comes closest in milkings, and at least one. The remainder is the true difference in milkings over the days that are kept, less those that were missed. In an ordinary exchange, until days are given up or milkings are missed, it's less than one day of the return visit. A plan that's sent to the server is checked against that size at run time, on every call.

### Giving up days
- A cut never adds or moves a day. Dropping a visit leaves the other as it was. Ending one early gives a later one the closest whole number of days, unless that would lengthen it, and leaves an earlier one alone.
- Either farmer can ask for a cut, within the daily limit, whether or not the farms are approved. The other can accept it for as long as its dates allow.
- While their partner's farm is closed, a farmer can make a cut alone, or call off an exchange that hasn't begun, within the daily limit. They can change no dates alone otherwise.

### Debts
A farmer is sent each of their debts that isn't zero, and no others. Each is the true difference in milkings over the two farmers' completed exchanges and agreed paybacks, less those that were missed, so their partner is sent the same.
- A payback is *fair* if the debt allows it, and its one visit passes the tests under Finding pairs. The days that are offered for one are exactly the fair ones.
- Proposing one is refused exactly when it isn't fair, the two farms already have a proposal open, or its farmer has reached the daily limit. While it stays fair, the other can accept it.
- Within the daily limit, a farmer can ask to record missed milkings exactly when the visit was agreed and has ended, and the number fits in it and is new. Their partner can accept that, even if the exchange is over or a farm isn't approved.

### Finding pairs
Dates are *fair* if they balance, both farms are approved, and each visit starts after today, suits both herds and the parlor, and clashes with nothing that either farmer has agreed.
- A farmer whose farm is approved is sent every other approved farm, and no others. One is a match exactly when they have fair dates to propose to it.
- The dates that a match offers are exactly the fair ones. Its suggested dates are fair, and its days off are the longest fair vacation that the reader can propose.
- A search keeps a match exactly when that vacation and some return visit would be fair, and finds such a return visit for the planner. So on every day of the vacation, whoever is listed has a dry herd and no agreed visit, and can run the parlor. That's as of when the server sent the list. Someone who could come is left out if there's no room for the return visit.
- A proposal is refused exactly when its dates aren't fair, the two farms already have one open, or its farmer has reached the daily limit. While its dates stay fair, the farmer who was asked can accept it. That it's saved with the dates and the partner that were chosen is only tested, as it is for a payback.
- As long as neither visit of an ordinary exchange has begun, either farmer is offered exactly the fair dates for a move.
- The free days that a match, a payback or a move offers are only worked out for two approved farms.

### Privacy
The server only opens a farmer's handover notes for them, or for a partner whose agreed exchange with them isn't over. It only opens a thread for the exchange's two farmers, which includes looking on behalf of a disabled one for days that they've lost. Anyone else who asks for the notes learns nothing about them, even from a refusal. That nothing passes on notes or messages once they're opened is only tested.

## What's only tested, in detail
- Fair requests succeed. That's proved only for making and accepting a proposal, a payback, a cut or a count of missed milkings.
- Each refusal, and each farm that isn't a match, gives the right reason.
- One visit can be moved once the other has begun, and a payback can be given other dates.
- A farmer is told before they replace an open request, and the thread marks it. src/replacing.tests tries every control of an exchange against each kind of request.
- The debt that a payback would leave is shown beforehand. src/debt_model.tests also compares the debt with a plain model, over generated steps.
- The ways out that a refused edit suggests do work. src/advice_model.tests tries every move on drawn calendars, and expects one to be suggested exactly when it works.
- A farm can change department once its visits have ended and its proposals are settled. A partner can be disabled by someone else, or once the exchange is over.
- Searching reserves nothing, changes nothing and tells nobody, since it filters the list that the page already has. Its dates last through Back and a reload. src/search_model.tests compares its counts and messages with a day-by-day model.
- Distances are about right, and the nearest match comes first. The prefectures' positions are approximate, and only a few distances are tested.
- Today is the date in Paris. Dry periods keep to their other limits, and one that's over gets in nobody's way.
- Only the right people can sign in, give out roles, or see an exchange or a farm outside the list of partners.
- No route gives away notes, messages, another pair's debt, an email address or why a farm was sent back. Timing isn't tested.
- The app copes with stale screens, people acting at once, lost replies and restarts, and sends the right emails. src/notices.tests compares those that a farmer gets on being enabled with a plain model.
- Each kind of request that an earlier release saved is shown, and can be accepted. src/earlier_store.tests opens such a store.
- The page shows the right thing. Whose visit is whose, the remainder, the debt and the totals are read back from both farmers' sides, in both languages. src/readme.tests follows the example above, in several years.
- The page is translated. French scenes go from registering a farm to ending an exchange, but leave out signing in, most of accounts, handover notes and sending a farm back. test/french.sh fails if a sentence that's marked for translation has no French, but can't see one that isn't marked. Nor does it see the advice on a refused edit, which src/advice.tests looks up, or every refusal that Stet's server words by itself, so src/refusals.tests provokes those that are known.
- A plain `stet eval src/main.stet` runs the app as the tests do, so farmers can join and the admin can sign in. test/eval.sh compares the two.
