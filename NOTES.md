# Notes

## Questions about the spec
None is open. The owner has decided these fourteen, and README.md gives the limits that follow from 8 to 11 and from 13.

1. **The scale.** Ratings run from 1 (failed) to 9 (outstanding). A field is hard if its standards average below a line that an adviser sets for the season, 5 by default. A field exactly on the line is kind.
2. **"Dependable"** takes three or more hard fields, a lead over the standards on average across them, and being ahead in more than half of them. With the first two but not the last, a variety is "Hit and miss". Kind fields change neither verdict. This judges every season, even a closed one.
3. **"Needs a good year"** takes three hard fields in which it didn't beat the standards, and three kind ones in which it did, each on average.
4. **The three hard fields may be one grower's.** A variety's report says how many growers its hard fields came from. The season's results count just the growers with a field that counts.
5. **A closed season can't be reopened.**
6. **Growers see the results only once the season is closed,** so that nobody's rating is swayed by the others'.
7. **Closed seasons add up in a record, "Across the years",** if they have the same crop and the same two standards, in either order. Crops, standards and varieties are matched by name, and varieties by 13 too. A variety's fields from the chosen seasons are put together, each weighing the same, and 2 and 3 give the verdict. One that would be dependable there is "Proven" if it has six or more hard fields, from three or more growers, was ahead on average in the hard fields of two or more seasons, each taken by itself, and leads over all its hard fields by at least 1 point. A season's own results never say "Proven".
8. **A grower may enter a set-aside field again.** It's a new field, and counts until an adviser sets that one aside too.
9. **Anyone may join, and their fields count,** even after their account is disabled. Two growers may have one name, so the advisers' table of fields and its spreadsheet give each one's email address, and the table can be filtered to one account.
10. **A variety may be renamed once it's been rated,** even a standard, and its ratings stay with it.
11. **A closed season shows growers the ratings from every field that counts,** without the names, however small the trial.
12. **A record's spreadsheet gives the chosen years on every row,** as in "2025 to 2026", even if its variety was on trial in only some of them.
13. **A variety on trial may have one former name,** "Formerly called", which isn't its own. A standard has none. If any of a record's chosen seasons gives one, the two names are one variety in all of its chosen seasons, and so on through any further changes of name. A former name that no chosen season listed changes nothing.
14. **If one season lists two of a variety's names, they're joined.** A field that was rated under either counts. One that was rated under both counts once, with the lower rating, and the season counts once too.

## Rules that must always hold
Who may see and do what:
- A visitor sees nothing but the way in. Anyone may join, as a grower.
- A grower sees every season and its varieties, and their own fields. They never see whose another field is, what it's called or what was noted about it.
- No grower sees another's email address.
- A grower learns nothing of anyone else's ratings until the season is closed.
- Only an adviser starts, changes or closes a season, lists its varieties or sets a field aside. Advisers see every field, and the results as they come in.
- An admin is an adviser who also gives out roles.
- Anyone who's signed in may read a record, and it names no field and no grower.

Fields and ratings:
- Only its grower changes a field or its ratings. Not even an adviser can.
- Nothing in a closed season ever changes.
- A rating that waits for a signal is saved only as the grower who tapped it, and never into a closed season.
- The last tap for a variety in a field wins, whichever reaches the server first, and whatever the sheet showed at the time.
- A grower can always read which variety a row rates, and its buttons stay put.
- A season has two different standards, and they're never swapped or removed.
- A rating is of a variety on that season's list, in a field of that season. A variety that has been rated stays on the list.
- A field's grower can always read why it was set aside.

Results:
- A season's results use each of its fields once, unless it's set aside, and nothing from another season.
- A former name never changes a season's own results.
- A field counts only if both standards were rated there.
- A field is hard or kind by the average of its two standards, and by nothing else.
- The results count a grower only if one of their fields counts.
- A variety is only compared with the standards in the fields where it was rated.
- No variety is called dependable unless it was ahead in more than half of its hard fields, and on average, over at least three. It's ahead in a field when its rating is above the average of the two standards there, and level isn't ahead.

Records:
- A record uses each field that counts in its chosen seasons exactly once, as its own season judged it, and nothing from any other season.
- A record joins two different names only if former names in its chosen seasons link them.
- No variety is called proven unless it meets the rule for dependable and passes all four tests.
- Nothing in an open season makes any difference to a record, even for an adviser.
- A grower counts once in a record, by account, however many seasons they took part in.

## Other rules that a user would notice
- An adviser may set a field aside, with a reason that its grower sees. It then doesn't count until an adviser brings it back, whatever the grower changes, and they aren't reminded to rate its standards.
- Once a season is closed, a grower sees the ratings from every field that counts, but only their own fields are named.
- While a season is open, an adviser may move the line between hard and kind. Every field is then judged again.
- A season can be deleted only while it's open and has no fields. Its list of varieties goes too, so the adviser is stopped once if that has just changed.
- Under "Too few fields to say", a variety is said to lack hard fields if it has fewer than three, and otherwise kind ones.
- At every width from 320 to 1400 pixels, a sheet splits no word of up to 15 letters in a name, for growers and advisers alike. Where there isn't room beside the buttons, the name goes above them. No rating button moves because of a tap, or as "Not saved yet" comes or goes.
- A tap on the number that's shown is a tap like any other, and never clears the rating. Choosing a number with the space bar or an arrow key is a tap too. Opening a sheet isn't, and nor is passing over its buttons with the Tab key.
- A tap is timed by its device's clock, and always comes after the rating that its sheet had heard of. One that's been overtaken from another device is dropped without a message.
- A waiting rating that the server refuses is reported on every visit from that device, until its grower dismisses the message.
- Advisers may have fields of their own, as growers do.
- Names are compared without regard to case, extra spaces or invisible characters, and ‘, ’ and ʼ count as the straight apostrophe. Other punctuation tells names apart, and a name is shown as it was typed. No two seasons share a crop and a year, no two of a season's varieties share a name, and nor do two of one grower's fields in it.
- Names that are already saved stay as they are, even if they're now the same. An edit is refused until it also tells them apart, except for the first such variety on a list.
- Varieties that tie in a season's results go by name, and there alone a curly apostrophe sorts after the letters, so that no closed season's order changes.
- Everyone sees a former name in the season's list of varieties. Copying a list brings it along, unless it's now the same as its variety's own name, and leaves a variety that's already listed as it is.
- A grower has at most 100 fields in a season.
- The search boxes of "All fields" and "People" find a row by what any of its cells shows.
- Every dialog has a button that shuts it from the moment that it opens.
- A form in a dialog closes at Cancel or Escape, and not at a click outside it.
- Figures are shown to one decimal place, and verdicts use the exact ones. Each is rounded by itself, as the chart says. A lead that isn't exactly level shows as at least 0.1.
- A record is reached from the list of seasons, and from the results of any season in it. An open season leads to none.
- A record opens on its latest five seasons. Choosing a first or a last year puts both in the address, and moves the other if they would cross. An address with only a last year has the latest five up to it, and one with only a first year runs to the latest.
- A record names every closed season of its crop that has other standards, whichever years are chosen.
- A record spells a variety as the latest chosen season that listed it does, and its crop and standards as its latest season does. If that season listed it under several names, one that no chosen season gives as a former name comes first, and otherwise they go in the order of its list.
- A record's chart and a variety's page say "Also listed as", with its other names in the chosen seasons, latest first. Each is spelled as the latest season that listed it does. The spreadsheet leaves them out.
- Two varieties with the same former name are joined through it only if a chosen season had that name on trial. A standard's name joins nothing.
- Under a variety that's only "Dependable", a record says every test that it misses.
- A variety's page in a record has a row for each chosen season, latest first, with that season's own verdict and figures, or "Not on trial". The row gives that season's name for it, if that's a different one, and a season that listed several of its names has a row for each. The page's address may have any of its names, compared as names are everywhere else.
- A record's spreadsheet has the varieties in the page's order. A lead there is a plain number, rounded as on the page. It's 0.0 if level, and blank with no fields.
