# Good in a Bad Field

This is a web app for a county's crop variety trials. It shows which varieties hold up in poor conditions, and which only shine when everything thrives.

An adviser starts a season and lists its varieties, two of which are standards that everyone grows. Growers rate what they planted in each field, from 1 (failed) to 9 (outstanding). The standards' average says whether a field was hard or kind. Every other variety is charted against them in both kinds of field, and is given a verdict. Closed seasons add up in a record, called "Across the years". NOTES.md has the rules.

## From starting it to a first verdict
You need Stet, and Node 22.15 or later. Run this in the project's folder, and wait until it says `ready 8080`. The first build may take a few minutes.

    ADMIN_EMAIL=you@example.com ADMIN_PASSWORD=three-hard-fields stet run

1. Open http://127.0.0.1:8080, and sign in with that email address and password. You're now an admin, who can do all that advisers and growers do.
2. Press "Start a season". Enter Potatoes as the crop, 2027 as the year, and Cara and Desiree as the standards. Leave the line for a hard field at "less than 5", and press "Start the season".
3. Enter Orla under "Variety", and press "Add to the list".
4. Open "My fields", and press "Add a field". Name it Top, press "Add and rate it", and tap the three ratings in the first row below. Each is saved as you tap it.
5. Press "Potatoes 2027" above the field's name to go back, and add the other three fields in the same way.

| Field | Cara | Desiree | Orla | The sheet then says |
|-|-|-|-|-|
| Top | 3 | 3 | 5 | Hard field |
| Bank | 2 | 4 | 5 | Hard field |
| Marsh | 4 | 4 | 5 | Hard field |
| Home | 7 | 7 | 6 | Kind field |

Go back once more, and open "Results". It counts 3 hard fields, 1 kind field and 1 grower, and calls Orla **Dependable**. In hard fields, Orla leads the standards by **+1.7**, which is 5.0 against 3.3, and is ahead in 3 of 3. In the kind field its lead is **−1.0**, which is 6.0 against 7.0.

Ctrl-C stops the server, and what you entered stays in the folder data/.

In a real trial, growers press "Create an account" and join with a code that's mailed to them. `stet run` prints that mail instead of sending it. Under "People", an admin makes someone an adviser. Advisers can invite and disable growers, and any admin can demote or disable another. An adviser presses "Close season" when the ratings are in.

## What's proved
`stet prove` proves these for every input. The proofs end at the server's reply, so none covers the page. They take Stet's store and sign-in on trust, and say nothing of a call that panics.

- **Who can change what.** Only its grower changes a field or its ratings, which rests on a check that's made on every call. Only an adviser changes a season or its varieties, or sets a field aside. Nothing in a closed season changes, and a standard or a rated variety stays on its list. All of this covers mutations that are added later.
- **Verdicts.** A field counts toward a verdict exactly when the variety and both standards were rated there. Hard and kind fields, the totals and the verdicts follow the rules in NOTES.md. No variety is dependable without three hard fields, and none is proven on one season or on one grower's hard fields.
- **A season's results.** The results and each variety's report use each of the season's fields exactly once, with just its saved ratings, and a field that's set aside gives none. The results have each variety on trial once, and count the fields and growers correctly. No saved former name changes those counts, or a variety's figures or verdict.
- **Records.** A record uses each closed season of its crop and standards in the chosen years exactly once, and no other. Two names are one variety exactly when former names that those seasons give, and had on trial, link them. Its figures are the sums of the seasons', and no field or grower counts twice.
- **What's saved.** A tap that reaches the server is saved exactly when it's later than the last one, and is for the caller's own field and a listed variety in an open season. No other rating changes. Deleting a field removes no other field or rating. Only the chosen field is set aside, and only the chosen season is closed.
- **Who sees what.** Only its grower and the advisers are given a field, and a report never tells a grower whose a neighbor's field is or what it's called. Growers get a season's results exactly when it's closed. Until then, a neighbor's rating makes no difference to what a grower is told about that season. That leaves out the list of records, queries that are added later, how long a reply takes and the order of a field's ratings.

Two things are checked as the server runs. It refuses a change in which anyone but an adviser sets someone else's name, and a new release won't start on rows that disagree.

## What's only tested
`stet test --scripts` runs the tests, some of which need Chromium or Python 3. They compare the whole server with plain models, and read the screens back against figures that were worked out by hand, including the example above.

- The whole page is only tested. That includes the charts, the spreadsheets, the searches, how it fits a phone, and sending the ratings that wait for a signal.
- So are which spellings count as the same name, the order of varieties, the averages, a report's count of growers and what a variety is said to lack.
- In records, tests alone cover their list, their titles, the years that one opens on, and which name it shows if a season listed several. They also check that a record names no field or grower, is the same for every reader and doesn't change as an open season does.
- Tests alone show that no other reply gives away a neighbor's ratings in an open season. The same goes for a neighbor's email address, notes and set-aside ratings in any season, and for the advisers' table having every field.
- They also cover accounts, unique names, the limit on fields, the words of refusals, and that the other mutations accept and save just what was asked for.
- People acting at once, screens that are out of date, lost replies and restarts are tested too.

## Limits
The owner has accepted all of these. The first four are about fairness and privacy:
- **Anyone who joins can sway a verdict.** Every field weighs the same, one account may have 100 in a season, and three growers are just three accounts. A disabled grower's fields still count until each is set aside. To find them, filter "All fields" by email address.
- **A set-aside field can be entered again,** after deleting it or under another name. The copy counts until it's set aside too, and nothing tells the adviser.
- **Renaming moves ratings.** An adviser may rename a rated variety, even a standard, and its ratings stay with it. So swapping two names changes which variety the growers seem to have rated, and they aren't told.
- **A small trial isn't anonymous.** A closed season shows growers the ratings from every field that counts, and names only their own. Someone who knows who else took part, or who alone grew a variety, can tell whose they are.

A closed season can't be corrected, so check its names before closing it:
- **Seasons are matched by name.** "Sarpo" in one year and "Sarpo Mira" in the next stay two varieties, unless a chosen season gives one as the other's former name. A misspelled crop or standard makes another record.
- **Nothing checks a former name against earlier seasons.** A slip joins the wrong two varieties whenever its season is chosen, or joins none, and that doesn't show until the season is closed.

Earlier releases could save names that differ only in spacing, invisible characters or the shape of an apostrophe, which now count as the same:
- **One season may list a variety under two such names.** Its own results keep both. A record takes just the one that was added first, so that no field counts twice.
- **One year may have two seasons of a crop,** such as "Lamb's lettuce" and "Lamb’s lettuce". A record uses both as separate seasons, so a variety can be "Proven" on that year alone.
- **A variety on trial may have a standard's name,** such as "Kerr’s Pink" beside the standard "Kerr's Pink". A record keeps it as a variety, and gives it a verdict against those standards.

A sheet that's open can be rated without a signal, within these limits:
- **Opening the app, opening a field and adding a field need a signal.** A sheet that's been left can't be opened again without one, even by Back.
- **Closing a season loses the ratings that are waiting.** Advisers can't see those, and only the grower is told. Clearing the browser's data loses them too.
- **A short spell of signal may save only some of them,** since they're sent one at a time. The rest go on waiting.
- **A device with a fast clock can beat a later tap,** if that's made on a device that hadn't heard of its rating. The grower isn't told.

Two limits are about how figures and names are shown:
- **An exact half may be rounded either way.** Leads of 1.15 and 1.25 show as +1.1 and +1.3.
- **A spreadsheet program may misread a code such as 3-4** in the headings of "Download all ratings", as a date or a number.

## Putting it online
Stet's pages are experimental. For a hosting service, run `stet release --verify --target x86_64-linux-gnu` and then `stet deploy docker`, which adds a Dockerfile and out/backup. Ship everything in out/, and give it these settings:
- HOST=0.0.0.0 serves other machines, and PORT is 8080 by default. HOSTS lists the names that people call it by, separated by commas. The server refuses any other, apart from an address or a local name such as localhost.
- STET_BEHIND_PROXY=https says that a proxy in front of it handles TLS. With no proxy, as on a local network, set it to `none`. Passwords and cookies then travel unencrypted.
- DATA is the folder that it saves in, which has to be on a disk that lasts. After the first start, set DATA_THERE=1, so that it won't start empty if that disk is missing. Back it up with `out/backup --from FOLDER --to NEW_FOLDER`, and never with cp.
- ADMIN_EMAIL and ADMIN_PASSWORD add an admin. Don't use the example's password, and use an address that's yours, since its mail can reset the password. If no admin can sign in, a new address adds another.
- SMTP is the mail relay's HOST:PORT, and SMTP_LOGIN is user:password@HOST if it needs a login. MAIL_FROM is the sender's address, and SITE_URL is where a mail's links lead.

## Changing it
AGENTS.md says where the code is, and how to work on it.

The page uses Stet's look, data tables, dialogs, tabs, menus, toasts and icons, and its `typing.saver` keeps and resends taps. That part's own messages are left out, since they're for text fields. Stet has no part for charts, so the three here are drawn by hand. They print their figures in place of Stet's tooltips, since growers read them on phones and on paper. The score sheet uses radio buttons and not the data table's editable grid, so that a rating takes one tap.
