# Good in a Bad Field

A web app for a county's crop variety trials. Advisers start a season and list its varieties, two of which are standards that everyone grows. Growers rate what they planted in each field, from 1 to 9. The standards' average says whether a field was hard or kind, and every other variety is charted against them in both kinds, to show which are dependable, which are hit and miss, and which need a good year.

NOTES.md has the rules, and the choices that were made where SPEC.md is silent.

## Across the years
A record adds up the closed seasons that have one crop and the same two standards. Anyone who's signed in can open one from the list of seasons or from a closed season's results, choose its first and last year, see a variety year by year, and download a spreadsheet. Only a record calls a variety "Proven", and under one that's only "Dependable" it says what's missing.

When a variety changes its name, an adviser fills in "Formerly called" on an open season's list. Once that season is closed, any record that includes it treats the two names as one variety, in all of its chosen seasons, and says "Also listed as". Each season's own results keep the name that it had then.

- **Seasons are matched by name, and a closed season can't be corrected.** So "Sarpo" in one year and "Sarpo Mira" in the next stay two varieties unless a chosen season gives one as the other's former name. A wrong former name joins two varieties whenever its season is chosen, and a misspelled crop or standard makes another record. Check the names before closing.
- **If one season lists both names,** each field still counts once, with its lower rating if it has both. The variety's page then has a row for each name, and says so.
- **Three growers are three accounts,** and anyone may join (see Limits).
- Earlier releases let one season list two names that differ only in spacing, invisible characters or the shape of an apostrophe. Its own results keep both. A record takes just the first on its list, which is the one that was added first, so that no field counts twice.

## Rating without a signal
Once a field's sheet is open, it can be rated without a signal. A rating or a clearing stays on the sheet, marked "Not saved yet", and is saved by itself when the server can be reached. If the page is closed or the grower signs out, it stays on the device, and is sent when that grower next opens the app there. If the server then refuses it, the sheet goes back to what's saved, and the grower is told which field and variety, and why.

- **Opening the app, opening a field and adding a field still need a signal.**
- Clearing the browser's data loses the ratings that are waiting.
- The last tap for a variety in a field wins, even one on the number that the sheet already shows. Between two devices, if neither had heard of the other's tap, that goes by their clocks (see Limits).

## Limits
The owner has accepted these. The numbers are those in NOTES.md.
- **A set-aside field can be entered again (8),** after deleting it or under another name. The copy counts until it's set aside too, and nothing tells the adviser.
- **Anyone who joins can sway a verdict (9).** Every field weighs the same, and one account may have 100. A disabled grower's fields still count until each is set aside. To find them, filter "All fields" by email address.
- **Renaming moves ratings (10).** An adviser who swaps two names, even with a standard's, changes which variety the growers seem to have rated, and they aren't told.
- **A small trial isn't anonymous (11).** Someone who knows who else took part, or who alone grew a variety, can tell whose a closed season's ratings are.
- **Nothing checks a former name against earlier seasons (13).** A slip joins the wrong two varieties, or none, and that doesn't show until the season is closed.
- **A device with a fast clock can beat a later tap,** if that's made on a device that hadn't heard of its rating. The grower isn't told.
- **Closing a season loses the ratings that are waiting.** Advisers can't see those, and only the grower is told.
- **A sheet that's been left can't be opened again without a signal,** even by Back.
- **A short spell of signal may save only some of the waiting ratings,** since they're sent one at a time. The rest go on waiting.
- **An exact half may be rounded either way.** Leads of 1.15 and 1.25 show as +1.1 and +1.3. Verdicts use the exact figures.
- **A spreadsheet program may misread a code such as 3-4** in the headings of "Download all ratings", as a date or a number.

## Starting it
It's written in Stet. Running it this way needs Node 22.15 or later.

    ADMIN_EMAIL=you@example.com ADMIN_PASSWORD=… stet run --watch

Open http://127.0.0.1:8081, sign in with those, and start a season. Growers join with a code that's mailed to them, and `stet run` prints that mail. Under People, an admin makes someone an adviser. Advisers can invite and disable growers, and any admin can demote or disable another.

    stet prove              # proves the claims
    stet test --scripts     # runs the tests, some of which need Chromium or Python 3
    stet accept             # records the saved types, after they change

## What's proved
These limits apply to everything below:
- The proofs end at the server's reply, so none covers what the page draws.
- Which spellings count as the same name is only tested.
- They take Stet's store and sign-in on trust, and say nothing of a call that panics.

Who can change what, by any mutation, even one that's added later (src/state.stet):
- Only its grower changes a field, its ratings or the times of their taps. This proof rests on a check, made on every call, that what's being replaced or removed is the caller's own.
- Only an adviser changes a season or its varieties, sets a field aside or brings one back.
- Nothing in a closed season changes.
- A season's standards are never swapped or taken off its list, and nor is a rated variety removed. While the season is open, an adviser can still rename any of them (see Limits).
- A field is always in a season that exists. A rating is always in its grower's field, and of a listed variety.
- The reason for setting a field aside is saved for its grower to read, and goes when the field does.

How a variety is judged, whatever the ratings (share/scoring.stet and share/verdicts.stet):
- A field counts toward a variety's verdict exactly when the variety and both standards were rated there. It's hard exactly when the standards average below the line.
- The totals behind the charts add up the variety's ratings and the standards' in just those fields. It's ahead in a field exactly when it's rated above the standards' average.
- A variety is dependable exactly when it has three or more hard fields, beats the standards' average across them, and is ahead in more than half of them. With the first two but not the last, it's hit and miss. The other verdicts follow their rules in NOTES.md, and a season's own results never call a variety proven.
- A variety that failed everywhere, or was ahead in fewer than two hard fields, isn't dependable.

A season's results, and each variety's report (src/access.stet, src/results.stet, src/variety_report.stet and src/former_name_proof.stet):
- They use each of the season's fields exactly once, with all of its saved ratings and no others. A field that's been set aside gives none.
- The results have each variety on trial exactly once. There and in its report, it's judged on those fields, by that season's own standards and line.
- Neither calls a variety dependable unless it was rated in three different hard fields of that season, none of them set aside.
- The counts of hard, kind and uncounted fields are right, and a report lists just the ratings behind its verdict. The results count a grower exactly when one of their fields counts.
- Advisers always get a season's results, and growers get them exactly when it's closed.
- No count in the results, and no variety's name, figures or verdict there or in a report, depends on a saved former name. That editing a former name saves nothing else, and leaves the rest of those replies alone, is only tested.

A record (src/records.stet, src/adding_up.stet, src/renaming.stet and share/pooling.stet):
- Anyone who's signed in can get a closed season's record, and an open season leads to none.
- It uses each closed season of that crop and those standards in the chosen years exactly once, and no other season. Those that it lists as left out are the crop's closed seasons with other standards.
- Its counts of fields are the sums of those seasons' own, and it counts a grower once if any of their fields counts.
- Each name on trial in those seasons belongs to exactly one variety. Two names are one variety exactly when those seasons' former names link them, directly or through other names. A former name that none of them had on trial links nothing.
- A variety is spelled as in the latest of those seasons that listed it. If that season listed several of its names, the choice among them is only tested.
- Year by year, it has a row for each name that a season listed it under, with that season's own figures and verdict. Of two spellings of one name in a season, just the first is used, there and in its figures.
- Its figures are the sums of each season's. If a season listed several of its names, a field that was rated under any of them counts once, with the lowest of those ratings.
- A variety is proven exactly when those figures make it dependable and it also passes four tests in its hard fields: six or more of them, three or more growers, ahead in two or more seasons, and a lead of at least 1 point. The other verdicts follow a season's rules, and the tests that a dependable variety is said to miss are just those that it fails.
- Nothing is proven on one season, or on one grower's hard fields.

What's saved (src/fields.stet, src/oversight.stet, src/varieties.stet and src/closing.stet):
- A tap that reaches the server changes nothing unless it's timed later than the last one saved for that variety and field. A later one is accepted exactly when it's for the caller's own field and a listed variety, in an open season. The rating is then saved or cleared as asked, with its time, and no other rating or time changes. That the page sends each tap, with the right time, is only tested.
- Deleting a field removes it and its ratings, and no other field or rating.
- Only the chosen field is set aside, or brought back.
- The function that saves a variety keeps the former name that it's given, and refuses one that's the variety's own or is for a standard. That adding and editing go through it, with what the adviser typed, is only tested.
- Closing a season closes just that one, with its line where the adviser saw it.

Who sees what (src/access.stet, src/fields.stet and src/secrecy.stet):
- Only two functions can look inside a saved field or rating. One does so just for its grower or an adviser. The other gives a rating just to an adviser or once its season is closed, and never from a field that's been set aside.
- A field is given to its grower and to advisers, with its saved details and ratings, and refused to everyone else. A grower's list has all of their fields and no others.
- An open season's card reminds a grower of just their own fields that lack a standard's rating and aren't set aside.
- A report never gives a grower the id, the name or the grower of a neighbor's field.
- While a season is open, a neighbor's rating makes no difference to any reply or refusal that a grower gets about that season, including its card in the list of seasons. This doesn't cover the list of records, a query that's added later, how long a reply takes, or the order of a field's ratings.

## What's checked as it runs
- Every change is refused if it breaks a rule in src/state.stet. One of those is only checked, and not proved: that only an adviser sets someone else's name.
- A new release won't start on rows that disagree, such as a rating with no field.

## What's only tested
- The order of the results, a report's count of growers, which fields a variety is said to lack, and turning totals into averages.
- The list of records, the five seasons that a record opens on, its titles and the order of its varieties.
- That a record names no field and no grower, is the same for every reader, and doesn't change by a byte as an open season does.
- That ratings wait on the device, are sent as their own grower and no one else, and are reported if they're refused.
- That each field in the advisers' table has its grower's email address, and that no grower is sent another's.
- That a report names the fields that its reader may see, and that the advisers' table has every field.
- That the other mutations save what was asked for, that a valid request is accepted by any mutation but rating, and the words of each refusal.
- That no other reply tells a grower about a neighbor's ratings while the season is open. Once it's closed, that no reply depends on what a neighbor wrote, on the ratings or the reason of a field that was set aside, or on which of two neighbors' fields had which ratings.
- Everything on the page, including the charts and the spreadsheets. Tests read them back against figures that were worked out by hand, and check that the screens fit a phone. In Chromium, at every 24th width from 320 to 1400 pixels, they check that a sheet's names read across and that its buttons stay put.
- That a table's search finds what its cells show, and that a variety's page opens by any of its names.
- People acting at once, screens that are out of date, lost replies and restarts.
- Accounts, unique names, the limit on fields, and that copying a list brings its former names.
- That a season is deleted only with the varieties that the adviser saw.

Two tests compare the whole server with a plain model. src/model.tests draws changes to two rated seasons: changed and cleared ratings, deleted and set-aside fields, a moved line, a former name and a closing. It also draws years of seasons, with and without changes of name, and compares their records. test/large_season.sh does the same to a season of 300 fields and a record of six seasons, through the built server. src/waiting.tests draws taps on two devices, including on the number that's shown, with outages, closed pages and lost or late requests, and checks that the last one wins.

## Finding your way
- share/ has the judging, which both sides use. Start with verdicts.stet. pooling.stet puts several seasons together, and names.stet says when two names are the same.
- src/ is the server. state.stet has the saved data and its rules, and access.stet says who may see and do what. records.stet chooses a record's seasons, renaming.stet joins a variety's names, and adding_up.stet adds them up. saved_rows.stet, former_name_proof.stet and secrecy.stet are only for the proofs.
- site/src/ is the page, with a file for each screen and each chart. taps.stet keeps the ratings that are waiting, and share/tap_order.stet times them.

The page uses Stet's look, data tables, dialogs, tabs, menus, toasts and icons, and its `typing.saver` keeps and resends taps. That part's own messages are left out, since they're for text fields. Stet has no part for charts, so the three here are drawn by hand. They leave out its tooltips, and print their figures instead, since growers read them on phones and on paper. The score sheet uses radio buttons and not the data table's editable grid, so that a rating takes one tap.

## Putting it online
Stet's pages are experimental.

For a hosting service, run `stet release --verify --target x86_64-linux-gnu` and then `stet deploy docker`, which adds a Dockerfile and out/backup. Ship everything in out/, and give it these settings. `stet doc DEPLOY BACKUPS` has the rest.
- HOST=0.0.0.0 serves other machines, and PORT is 8080 by default. HOSTS lists the names that people call it by, separated by commas, such as notes.example.com or a router's nas.lan or nas.fritz.box. The server refuses any other, apart from an address or a local name such as localhost.
- STET_BEHIND_PROXY=https says that a proxy in front of it handles TLS. With no proxy, as on a local network, set it to `none`. Passwords and cookies then travel unencrypted.
- DATA is the folder that it saves in, which has to be on a disk that lasts. After the first start, set DATA_THERE=1, so that it won't start empty if that disk is missing. Back it up with `out/backup --from FOLDER --to NEW_FOLDER`, and never with cp.
- ADMIN_EMAIL and ADMIN_PASSWORD add an admin. Use an address that's yours, since its mail can reset the password. If no admin can sign in, a new address adds another.
- SMTP is the mail relay's HOST:PORT, and SMTP_LOGIN is user:password@HOST if it needs a login. MAIL_FROM is the sender's address, and SITE_URL is where a mail's links lead.
