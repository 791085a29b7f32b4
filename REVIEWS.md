# Reviews

## 2027-01-08, of 5e7a000
A second look at the code of 83f2bff, in the places that the review below didn't try. Two more bugs, both on the page. No wrong verdict, lost rating, leak or panic was found. That review's two bugs haven't been fixed, and its six questions stand.

### Bugs
**1. The score sheet is barely readable in a window from 896 to about 950 pixels wide, such as a large phone on its side.**
- Input: list Maris Piper, Orla, Pink Fir Apple and Sarpo Mira. As a grower, open a field at 915 by 412, or at 932 by 430. Then, with no signal, tap Cara 3.
- Right answer: each name reads across, beside buttons that stay where they are, as at 390, 895 and 1280 pixels. This is the screen that growers use in the field, and the name is all that says which variety a row rates.
- What it did: at 915 the names ran down the screen a letter or two to a line, as "M / a / ri / s / P / i / p / e / r", and so did "Not rated". A row was 204 to 416 pixels tall, where it's 64 at 895, so one variety filled the screen. At 932 the names had 20 pixels, and the tap on Cara moved Desiree's buttons down by 100, over twice their height. They moved by 40 at 960, and by 17 at 1024. An adviser's view of a field has the same crushed names. Seen in Chromium.

**2. Searching "All fields" for a whole-number average, as the table shows it, finds nothing.**
- Input: a field with Cara and Desiree both rated 3, so that its "Standards" cell says 3.0. As an adviser, type `3.0` in the table's search box.
- Right answer: that field, just as `2.5` finds one whose cell says 2.5.
- What it did: "No results". `3` finds it. Seen in Chromium, and with 4.0 in the simulated browser.

### For the owner to decide
Each was tried, and none breaks a written rule.
1. **With no signal, one tap on the season's name above a sheet ends the rating of that field.** The browser's Back button then gives "The server can't be reached", and not the sheet that was just open. README.md does say that opening a field needs a signal. Should a sheet that's been opened stay within reach?
2. **Waiting ratings are sent one at a time, so a short spell of signal may save only some.** With 300 ms added to each request, 30 ratings took 19 s, and 90 from three sheets in three tabs took 110 s. With no delay they took 2 s and 5 s. Those that are left still wait, but a closing would lose them.
3. **An exact half is sometimes rounded up and sometimes down.** Take 20 hard fields with the standards rated 3, and a variety rated 5 in three, five, seven or nine of them and 4 in the rest. Its lead is 1.15, 1.25, 1.35 or 1.45, and the chart shows +1.1, +1.3, +1.4 and +1.4. Someone who checks by hand gets 1.2 and 1.5 for the first and last. No verdict changes, and NOTES.md doesn't say which way a half goes.

### What else was tried, with nothing wrong
- Upgrading the data of 6839822 and of 00c4cc8, with a grower's and an adviser's old pages left open. A tap made during the upgrade was saved, and an old form couldn't erase a former name. Going back to either release is refused, with the reason.
- The saved log cut in half, emptied, removed or with one bit changed. The server refuses to start, and says why.
- Rating while a proxy answers in the server's place, with 200, 400, 401, 403, 404, 429, 500, 502, 503, 504 or 511. Each rating waited and was saved. With 413 the grower was told that it wasn't.
- Ten tabs in one browser, a sheet of 200 varieties, Back after signing out, and another grower signing in over an ended session. A neighbor's ratings sent nothing to a grower's open page.
- Dialogs while a colleague renames the variety or sets the field aside, or a grower clears a standard. Back during a question, a lost reply to a closing, and a tap that's saved but whose refresh is lost.
- Joining with an expired invitation, inviting someone again with another role, blank and invisible names, odd years, and copying a list onto itself.
- A season's screens at 320, 640, 700, 768, 900 and 1120 pixels, none of which scrolls sideways, and pictures of some in dark mode. No real phone, other browser or printer was tried.

## 2027-01-08, of 83f2bff
Two small bugs. No wrong figure or verdict, leak or panic was found.

### Bugs
**1. A grower's last tap is lost if it's on the number that the sheet already shows.**
- Input: Cara is saved as 2 in Ann's field. Her phone has that sheet open, and loses its signal. On a laptop she rates Cara 7. A minute later she taps 2 on the phone, which still shows 2. Then its signal comes back.
- Right answer: 2. NOTES.md has "The last tap for a variety in a field wins" among the rules that must always hold. The two clocks agree here, and a tap on a different number does win.
- What it did: the phone showed 2 with no "Not saved yet", and changed to 7 once it had a signal, with no message. The server kept 7. Seen in Chromium and in the simulated browser.

**2. A variety's page in a record says that it wasn't on trial, if the address spells its name as the app does.**
- Input: case 1 of the ticket, with T18 in 2025 and Orla, formerly "t18", in 2026. Open `/seasons/ID/record/variety?name=Orla&from=2025&to=2026`, or the same with `name=T18`.
- Right answer: Orla's page, "Proven". NOTES.md says "The page's address may have any of its names", and that names are compared without regard to case.
- What it did: "That variety wasn't on trial in a closed season in those years." `name=orla` and `name=t18` work, and so do the app's own links, so this takes a typed or edited address.

### For the owner to decide
Each was tried, and none breaks a written rule. The standards are rated 3, in three growers' fields.
1. **A slip in "Formerly called" can make a variety "Proven" for good.** In 2025 T18 is 2, 2 and 2, and T19 is 7, 7 and 7. In 2026 Orla, which was T18, is 4, 4 and 2, but T19 is typed. The record calls Orla "Proven". A former name that matches nothing, such as "T 18", is accepted too, and joins nothing. Nobody sees either effect until the season is closed, and then it can't be corrected. Should the list or the closing dialog say what each former name will join?
2. **Two varieties in one season are joined without a warning.** This is the open question in NOTES.md. Orla, formerly T18, is "Proven" at +2.0 on 2024 and 2025. In 2026 the code T18 goes to a new seedling, rated 1 beside Orla's 5. Orla still has its former name, as it would on a copied list. The record takes the 1s as Orla's, and it drops to "Dependable" at +0.7. The chart doesn't say that any ratings were passed over.
3. **A curly apostrophe makes another name.** "Sharpe's Express" in 2025 and "Sharpe’s Express", as some phones type it, in 2026 are two "Dependable" varieties, where one would be "Proven". As a standard's name it splits the record, and no former name can join that.
4. **A fast clock beats a later tap.** A device whose clock is an hour ahead rates Cara 9. Ten minutes later Ann taps 3 on a phone that hadn't heard of that. The 9 stays, and she isn't told.
5. **Closing a season loses the ratings that are waiting for a signal.** The grower is told afterward, and the adviser never is.
6. **"Download all ratings" doesn't protect a breeder's code in its headings.** It writes 3-4, 007 and 1E5 as they are, which a spreadsheet is likely to read as a date or a number. A record's spreadsheet does protect them. Neither was opened in a spreadsheet program.

A set-aside field can still be entered again, and three of one grower's fields still make a variety dependable. The owner has accepted both.

### What else was tried, with nothing wrong
- Through the built server, 505 choices of years in 40 drawn records, against a model written for this review. They had chains of former names, several of a variety's names in one season, set-aside fields, open seasons and all six verdicts.
- A season of 2,000 fields and 100,000 ratings. No query took over 0.4 s, and 40 readers at once got the same record in 3.5 s. Killing the server while eight growers were rating lost no field or rating that was checked.
- A visitor, a neighbor and a demoted adviser asking for what isn't theirs, and inviting or withdrawing an account that's in use.
- Names such as `100%`, `x&from=1`, `..` and `İpek` in links and in a record's spreadsheet. Crossed, huge and unreadable years, a record of 37 seasons, and filtering the fields of 72 growers.
- Waiting ratings: after 200 days, in two tabs, with lost replies, from an account that's disabled and enabled again, and refused in nine fields at once.
- Random clicks in Chromium as a grower and as an adviser, and pictures of a record and of a variety's page on a phone.
