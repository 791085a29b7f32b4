# Notes

## Open questions about the spec
The brief leaves these open. Each says what the app does for now.

1. **What is the scale, and where does hard end?** Ratings run from 1 (failed) to 9 (outstanding). A field is hard if its standards average below a line that an adviser sets for the season, 5 by default. A field exactly on the line is kind.
2. **What makes a variety dependable, besides three hard fields?** On average it has to beat the standards that grew beside it in those fields. A tie isn't enough, or a variety that failed along with both standards would be dependable. How it does in kind fields is shown, but can't take the title away. One good field can outweigh the rest: ratings of 1, 1 and 8 against standards of 3 are dependable, though it failed in two fields of three. The alternative is to ask as well that it beat them in most of its hard fields.
3. **How much does "needs a good year" need?** Three hard fields in which it didn't beat the standards, and three kind ones in which it did, each on average.
4. **May the three hard fields be one grower's?** Yes. A variety's report says how many growers its hard fields came from. The count on the season's results is of everyone with a field, even one that doesn't count.
5. **May a closed season be reopened?** No. Closing is final, so a published result never changes.
6. **Do growers see the results?** Only once the season is closed, so that nobody's rating is swayed by the others'.
7. **Do seasons add up?** No. Each season is one crop's trial, and is judged by itself.
8. **May a grower enter a set-aside field again?** Nothing stops them, whether they delete it first or give the copy another name. It's a new field, and counts until an adviser sets that one aside too. Nothing tells the adviser. Forbidding the deletion wouldn't be enough. The alternative is that such a grower's new fields wait for an adviser's approval.
9. **Should anyone who joins be able to sway a verdict?** They can. Every field weighs the same, so one made-up field can make a variety dependable, and one account may have 100. Its fields still count after it's disabled, until each is set aside. It may also take a real grower's name, and the advisers' table of fields shows only names. The alternatives are to join by invitation only (share/joining.stet), or to leave out a disabled grower's fields.
10. **May a variety be renamed once it's been rated?** Yes, so that a slip can be corrected, and its ratings stay with it. So an adviser who swaps two names, even with a standard's, changes which variety the growers seem to have rated, and they aren't told. The alternative is to fix a name at its first rating, or to show what it was.
11. **Is leaving out the names private enough in a small trial?** A closed season shows every field's ratings and the count of growers. Someone who knows who else took part, or who alone grew a variety, can tell whose they are. The alternative is to show growers only the averages.

## Rules that must always hold
Who may see and do what:
- A visitor sees nothing but the way in. Anyone may join, as a grower.
- A grower sees every season and its varieties, and their own fields. They never see whose another field is, what it's called or what was noted about it.
- No grower sees another's email address.
- A grower learns nothing of anyone else's ratings until the season is closed.
- Only an adviser starts, changes or closes a season, lists its varieties or sets a field aside. Advisers see every field, and the results as they come in.
- An admin is an adviser who also gives out roles.

Fields and ratings:
- Only its grower changes a field or its ratings. Not even an adviser can.
- Nothing in a closed season ever changes.
- A rating that waits for a signal is saved only as the grower who tapped it, and never into a closed season.
- The last tap for a variety in a field wins, whichever reaches the server first.
- A season has two different standards, and they're never swapped or removed.
- A rating is of a variety on that season's list, in a field of that season. A variety that has been rated stays on the list.
- A field's grower can always read why it was set aside.

Results:
- A season's results use each of its fields once, unless it's set aside, and nothing from another season.
- A field counts only if both standards were rated there.
- A field is hard or kind by the average of its two standards, and by nothing else.
- The results count a grower only if one of their fields counts.
- A variety is only compared with the standards in the fields where it was rated.
- No variety is called dependable unless it was ahead in more than half of its hard fields, and on average, over at least three. It's ahead in a field when its rating is above the average of the two standards there, and level isn't ahead.

## Other rules that a user would notice
- An adviser may set a field aside, with a reason that its grower sees. It then doesn't count until an adviser brings it back, whatever the grower changes, and they aren't reminded to rate its standards.
- Once a season is closed, a grower sees the ratings from every field that counts, but only their own fields are named.
- While a season is open, an adviser may move the line between hard and kind. Every field is then judged again.
- An adviser may correct a variety's name, and its ratings stay with it.
- A season can be deleted only while it's open and has no fields. Its list of varieties goes too, so the adviser is stopped once if that has just changed.
- A tap is timed by its device's clock, and always comes after the rating that its sheet had heard of. One that's been overtaken from another device is dropped without a message.
- A waiting rating that the server refuses is reported on every visit from that device, until its grower dismisses the message.
- Advisers may have fields of their own, as growers do.
- Names are compared without regard to case, extra spaces or invisible characters. No two seasons share a crop and a year, no two of a season's varieties share a name, and nor do two of one grower's fields in it.
- A grower has at most 100 fields in a season.
- A form in a dialog closes at Cancel or Escape, and not at a click outside it.
- Figures are shown to one decimal place, and verdicts use the exact ones. A lead that isn't exactly level shows as at least 0.1.
