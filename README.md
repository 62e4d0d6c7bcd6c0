# Milking Weeks (Semaines de traite)

A relief exchange for French goat farmers. While one herd is dry, its farmer milks for another, who returns the favor when their own herd rests.

Farmers describe their farm and its dry periods, and a cooperative adviser approves it. The app finds the pairs who can cover for each other. One picks vacation dates, the return visit is sized to match in milkings, and the other accepts or suggests other dates. Each exchange has a private thread, and agreeing to it unlocks the partner's phone number and milking instructions. The page is in French or English, to suit the browser. NOTES.md has the rules and the open questions.

## Starting it
It's written in Stet, and its tests and `stet run --watch` need Node 22.15 or later.

    ADMIN_EMAIL=you@example.com ADMIN_PASSWORD=… stet run --watch    # http://127.0.0.1:8081
    stet prove --thorough && stet test --thorough --scripts          # checks everything

Sign in as that admin to approve farms, or to invite advisers under People. Farmers join by themselves, with a mailed code, which `stet run` prints. The server also starts with no settings, but then nobody can approve a farm. Admins can demote or disable each other.

## What's proved
These hold for every change that the server can make, starting from an empty store. The proofs trust Stet's store, and take today's date as given.
- On every day of an agreed visit that hasn't ended, the helper's herd is dry, the host's is in milk and is milked as often as was counted, and the helper can run the parlor. Editing a farm can't undo that.
- No farmer has two agreed exchanges whose visits share a day.
- Agreed dates appear, change or go only when one of the two farmers accepts what the other asked for. New dates need both farms to be approved.
- A visit that has begun can't be agreed, moved or called off.
- Only its farmer edits a farm or its handover notes. Only an adviser approves a farm, never their own, and it doesn't stay approved if its name, place, parlors or milkings per day change.
- Nothing in a thread is ever edited or removed.

It's also proved that the return visit is sized to the closest whole number of days, and that the remainder is the true difference in milkings, and less than one day of the return visit. Every plan that's sent to the server is checked against that size.

Only three functions can open handover notes or a thread. Each is proved to do so only for the owner, an agreed partner or the exchange's two farmers.

## What's only tested
- That fair requests succeed, and that each refusal gives the right reason.
- Finding pairs, their free days, the suggested dates and the distances. The prefectures' positions are approximate, and only a few distances are tested.
- Today's date in Paris, and the limits on dry periods.
- Who can see a farm or an exchange, and that no reply gives away notes or messages.
- Stale screens, people acting at once, lost replies, restarts and email.
- Everything on the page, including that it shows the remainder. One screen is tested in French.

## Finding your way
- share/ has what the page and the server both use. Start with plans.stet, which sizes the return visit.
- src/ is the server. state.stet has the data and its rules, guarantees.stet what must never happen, and access.stet who may see what.
- site/ is the page, and site/catalogs/fr.json is its French. `stet build` lists any sentence that's missing there.

The page uses Stet's look, data tables, dialogs, toasts, tabs, menus, tooltips, combobox and icons. MultiSelect is left out, since six kinds of parlor are easier to see as checkboxes. Matches are cards and not table rows, so that each has room for a timeline, and People is the starter's list. The timeline and the calendar are written by hand, since this copy of Stet has no chart or date picker.

## Putting it online
Stet's pages are experimental, and `stet doc KNOWN.pages` lists their known bugs.

For a hosting service, run `stet release --verify --target x86_64-linux-gnu` and then `stet deploy docker`, which adds a Dockerfile and out/backup. Ship everything in out/, and give it these settings. `stet doc DEPLOY BACKUPS` has the rest.
- HOST=0.0.0.0 serves other machines, and PORT is 8080 by default. HOSTS lists the names that people call it by, separated by commas, such as notes.example.com or a router's nas.lan or nas.fritz.box. The server refuses any other, apart from an address or a local name such as localhost.
- STET_BEHIND_PROXY=https says that a proxy in front of it handles TLS. With no proxy, as on a local network, set it to `none`. Passwords and cookies then travel unencrypted.
- DATA is the folder that it saves in, which has to be on a disk that lasts. After the first start, set DATA_THERE=1, so that it won't start empty if that disk is missing. Back it up with `out/backup --from FOLDER --to NEW_FOLDER`, and never with cp.
- ADMIN_EMAIL and ADMIN_PASSWORD add an admin. Use an address that's yours, since its mail can reset the password. If no admin can sign in, a new address adds another.
- SMTP is the mail relay's HOST:PORT, and SMTP_LOGIN is user:password@HOST if it needs a login. MAIL_FROM is the sender's address, and SITE_URL is where a mail's links lead.
