# Notes

## Questions about the spec
None is open.

## Rules that must always hold
Who may see and do what:
- A visitor sees nothing but the way in. Anyone may join, as a grower.
- A grower sees every season and its varieties, and their own fields. They never see another's email address, or whose another field is, what it's called or what was noted about it.
- A grower gets no results, and learns nothing of anyone else's ratings, until the season is closed. That's so that nobody's rating is swayed by the others'.
- Only an adviser starts, changes or closes a season, lists its varieties or sets a field aside. Advisers see every field, and the results as they come in. An admin is an adviser who also gives out roles.
- Anyone who's signed in may read a record, and it names no field and no grower.

Fields and ratings:
- Only its grower changes a field or its ratings. Not even an adviser can.
- Nothing in a closed season ever changes, and it can't be reopened.
- A rating that waits for a signal is saved only as the grower who tapped it, and never into a closed season.
- The last tap for a variety in a field wins, whichever reaches the server first, and whatever the sheet showed at the time.
- Whoever reads a sheet can always tell which variety a row rates, and its buttons stay put. At every width from 320 to 1400 pixels, it splits no word of up to 15 letters in a name, and a name goes above its buttons if there isn't room beside them. No button moves because of a tap, or as "Not saved yet" comes or goes.
- A season has two different standards, and they're never swapped or removed.
- A rating is of a variety on that season's list, in a field of that season. A variety that has been rated stays on the list.
- A field's grower can always read why it was set aside.

Results:
- A season's results use each of its fields once, unless it's set aside, and nothing from another season. A former name never changes them.
- A field counts only if both standards were rated there, and the results count a grower only if one of their fields counts.
- A field is hard if its two standards average below its season's line. Otherwise it's kind, even exactly on the line, and nothing else decides.
- A variety is only compared with the standards in the fields where it was rated. It's ahead in a field when its rating is above the average of the two standards there, and level isn't ahead.
- A variety is "Dependable" when it has three or more hard fields, leads the standards on average across them, and is ahead in more than half of them. The fields may all be one grower's, and kind fields make no difference.

Records:
- A record uses each field that counts in its chosen seasons exactly once, as its own season judged it, and nothing from any other season. Nothing in an open season makes any difference to it, even for an adviser.
- A record joins two different names only if former names in its chosen seasons link them.
- Only a record calls a variety "Proven". It has to be dependable there, and pass four tests in its hard fields: there are six or more, they come from three or more growers, it was ahead on average in two or more seasons, each taken by itself, and its lead over all of them is at least 1 point.
- A grower counts once in a record, by account, however many seasons they took part in.

## Other rules that a user would notice
Seasons and fields:
- A season's line is 5 by default. An adviser may move it while the season is open, and every field is then judged again.
- A season can be deleted only while it's open and has no fields. Its list of varieties goes too, so the adviser is stopped once if that has just changed.
- Advisers may have fields of their own, as growers do.
- A field that's been set aside doesn't count until an adviser brings it back, whatever its grower changes, and they aren't reminded to rate its standards.

Verdicts and figures:
- A variety with three or more hard fields that leads on average across them, but is ahead in only half of them or fewer, is "Hit and miss", whatever it did in kind ones.
- One that doesn't lead there gets a verdict once it has three kind fields too. It "Needs a good year" if it leads on average in those, and is otherwise "No better than the standards".
- The rest have "Too few fields to say". Each is said to lack hard fields if it has fewer than three, and otherwise kind ones.
- A variety's report says how many growers its hard fields came from.
- Figures are shown to one decimal place, and verdicts use the exact ones. Each is rounded by itself, as the chart says. A lead that isn't exactly level shows as at least 0.1.
- Varieties that tie in a season's results go by name. There alone, a curly apostrophe sorts after the letters.

Taps:
- A tap on the number that's shown is a tap like any other, and never clears the rating. Choosing a number with the space bar or an arrow key is a tap too. Opening a sheet isn't, and nor is passing over its buttons with the Tab key.
- A tap is timed by its device's clock, and always comes after the rating that its sheet had heard of. One that's been overtaken from another device is dropped without a message.
- Without a signal, a rating or a clearing stays on the sheet, marked "Not saved yet", and is saved by itself when the server can be reached. If the page is closed or the grower signs out, it stays on the device, and is sent when that grower next opens the app there.
- If the server refuses a waiting rating, the sheet goes back to what's saved. Its grower is told which field and variety, and why, on every visit from that device until they dismiss the message.

Names:
- Names are compared without regard to case, extra spaces or invisible characters, and ‘, ’ and ʼ count as the straight apostrophe. Other punctuation tells names apart, and a name is shown as it was typed.
- No two seasons share a crop and a year, no two of a season's varieties share a name, and nor do two of one grower's fields in it. Where an earlier release saved two that do, an edit is refused until it also tells them apart, except for the first such variety on a list.
- A variety on trial may have one former name, "Formerly called", which isn't its own. A standard has none. Everyone sees it in the season's list of varieties.
- Copying a list brings each former name along, unless it's now the same as its variety's own name, and leaves a variety that's already listed as it is.

Records:
- A record has the closed seasons with one crop and the same two standards, in either order. A variety's fields from the chosen seasons are put together, and judged as in a season.
- A record is reached from the list of seasons, and from the results of any season in it. An open season leads to none.
- A record opens on its latest five seasons. Choosing a first or a last year puts both in the address, and moves the other if they would cross. An address with only a last year has the latest five up to it, and one with only a first year runs to the latest.
- A record names every closed season of its crop that has other standards, whichever years are chosen.
- If any chosen season gives a former name, the two names are one variety in all the chosen seasons, and so on through any further changes of name. A former name that no chosen season had on trial, such as a standard's, joins nothing, even if two varieties give it.
- If one season lists two of a variety's names, a field that was rated under either counts. One that was rated under both counts once, with the lower rating, and the season counts once too.
- A record spells a variety as the latest chosen season that listed it does, and its crop and standards as its latest season does. If that season listed it under several names, one that no chosen season gives as a former name comes first, and otherwise they go in the order of its list.
- A record's chart and a variety's page say "Also listed as", with its other names in the chosen seasons, latest first. Each is spelled as the latest season that listed it does.
- Under a variety that's only "Dependable", a record says every test that it misses.
- A variety's page in a record has a row for each chosen season, latest first, with that season's own verdict and figures, or "Not on trial". The row gives that season's name for it, if that's a different one. A season that listed several of its names has a row for each, and the page says that each field counts once. The page's address may have any of its names.
- A record's spreadsheet has the varieties in the page's order, without their other names. Every row gives the chosen years, as in "2025 to 2026", even if its variety was on trial in only some of them. A lead there is a plain number, rounded as on the page. It's 0.0 if level, and blank with no fields.

Tables and dialogs:
- Two growers may have one name, so "All fields" and its spreadsheet give each one's email address.
- The search boxes of "All fields" and "People" find a row by what any of its cells shows.
- Every dialog has a button that shuts it from the moment that it opens. A form in one closes at Cancel or Escape, and not at a click outside it.
