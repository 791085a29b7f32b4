# Reviews

## 2027-01-08, of 83f2bff
Two small bugs. No wrong figure or verdict, leak or panic was found.

### Bugs
**1. A grower's last tap is lost if it's on the number that the sheet already shows.**
- Input: Cara is saved as 2 in Ann's field. Her phone has that sheet open, and loses its signal. On a laptop she rates Cara 7. A minute later she taps 2 on the phone, which still shows 2. Then its signal comes back.
- Right answer: 2. NOTES.md has "The last tap for a variety in a field wins" among the rules that must always hold. The two clocks agree here, and a tap on a different number does win.
- What it did: the phone showed 2 with no "Not saved yet", and changed to 7 once it had a signal, with no message. The server kept 7. Seen in Chromium and in the simulated browser.

**2. A variety's page in a record says that it wasn't on trial, if the address spells its name as the app does.**
- Input: case 1 of the ticket, with T18 in 2025 and Orla, formerly "t18", in 2026. Open `/seasons/ID/record/variety?name=Orla&from=2025&to=2026`, or the same with `name=T18`.
- Right answer: Orla's page, "Proven". NOTES.md says "The page's address may have any of its names", and that names are compared without regard to case.
- What it did: "That variety wasn't on trial in a closed season in those years." `name=orla` and `name=t18` work, and so do the app's own links, so this takes a typed or edited address.

### For the owner to decide
Each was tried, and none breaks a written rule. The standards are rated 3, in three growers' fields.
1. **A slip in "Formerly called" can make a variety "Proven" for good.** In 2025 T18 is 2, 2 and 2, and T19 is 7, 7 and 7. In 2026 Orla, which was T18, is 4, 4 and 2, but T19 is typed. The record calls Orla "Proven". A former name that matches nothing, such as "T 18", is accepted too, and joins nothing. Nobody sees either effect until the season is closed, and then it can't be corrected. Should the list or the closing dialog say what each former name will join?
2. **Two varieties in one season are joined without a warning.** This is the open question in NOTES.md. Orla, formerly T18, is "Proven" at +2.0 on 2024 and 2025. In 2026 the code T18 goes to a new seedling, rated 1 beside Orla's 5. Orla still has its former name, as it would on a copied list. The record takes the 1s as Orla's, and it drops to "Dependable" at +0.7. The chart doesn't say that any ratings were passed over.
3. **A curly apostrophe makes another name.** "Sharpe's Express" in 2025 and "Sharpe’s Express", as some phones type it, in 2026 are two "Dependable" varieties, where one would be "Proven". As a standard's name it splits the record, and no former name can join that.
4. **A fast clock beats a later tap.** A device whose clock is an hour ahead rates Cara 9. Ten minutes later Ann taps 3 on a phone that hadn't heard of that. The 9 stays, and she isn't told.
5. **Closing a season loses the ratings that are waiting for a signal.** The grower is told afterward, and the adviser never is.
6. **"Download all ratings" doesn't protect a breeder's code in its headings.** It writes 3-4, 007 and 1E5 as they are, which a spreadsheet is likely to read as a date or a number. A record's spreadsheet does protect them. Neither was opened in a spreadsheet program.

A set-aside field can still be entered again, and three of one grower's fields still make a variety dependable. The owner has accepted both.

### What else was tried, with nothing wrong
- Through the built server, 505 choices of years in 40 drawn records, against a model written for this review. They had chains of former names, several of a variety's names in one season, set-aside fields, open seasons and all six verdicts.
- A season of 2,000 fields and 100,000 ratings. No query took over 0.4 s, and 40 readers at once got the same record in 3.5 s. Killing the server while eight growers were rating lost no field or rating that was checked.
- A visitor, a neighbor and a demoted adviser asking for what isn't theirs, and inviting or withdrawing an account that's in use.
- Names such as `100%`, `x&from=1`, `..` and `İpek` in links and in a record's spreadsheet. Crossed, huge and unreadable years, a record of 37 seasons, and filtering the fields of 72 growers.
- Waiting ratings: after 200 days, in two tabs, with lost replies, from an account that's disabled and enabled again, and refused in nine fields at once.
- Random clicks in Chromium as a grower and as an adviser, and pictures of a record and of a variety's page on a phone.
