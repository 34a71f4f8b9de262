# Notes

## Open questions
None.

## Rules that must always hold
1. A dinner that's listed can be cooked from what's in the pantry. An ingredient that's used twice, directly or in a replacement, is there for both uses.
2. A dinner that can be cooked isn't silently left out, not even by rounding.
3. Weight, volume and count convert into each other only through that ingredient's own conversion.
4. Buying exactly the shopping list makes all the chosen meals possible together, and asking again for the same meals in the same order then gives an empty list. The list has nothing spare as its meals are shown. However long it is, it buys nothing for a line that the pantry is sure to cover, which is one with a replacement whose parts are in stock whichever way the other lines are cooked. With `is_least: true`, it also has no amount that could be lowered. A list with `is_least: false` is acceptable, and isn't refused for that.
5. The suggested purchase makes possible the dinners that it promises, and no other single purchase makes more.
6. Only a household's members see or change its pantry and its cooked meals, and only editors change what's published. At most one token opens an account at a time, and an admin's own token opens no household that they aren't in. But an admin is trusted to replace a lost token, and so could sign in as anyone but the first admin.
7. A purchase that's recorded is neither lost nor counted twice.
8. A published unit's size changes only by a request that names the size it replaces, even when several editors write at once.
9. Whatever the service says to buy, or that a meal lacks, can be recorded as a purchase just as it was given, if the pantry has room.
10. A recorded meal takes exactly what it uses, once, and a refused one takes nothing. Undoing a meal straight away leaves the pantry exactly as it was. No stock is lost, invented or used twice, even when members cook, buy, measure and undo at once.
11. If nothing else changes, a listed dinner can be recorded as it was shown. So can all of a shopping list's meals, in any order, once exactly that list is bought.
12. Nobody is told to use or to buy a fractional count of a whole ingredient.
    - A line or a part that gives one in a unit of count is rounded up to the least whole number of `each` that covers its scaled amount, even for the number that the recipe serves. That's what the cook is told, what has to be in stock, what a meal takes and what a replacement stands in for. Each is rounded by itself, so two lines of half an egg take two eggs.
    - Nothing else is rounded up, or grows to match: not other lines and parts, a weight or a volume, a replacement's `replaces`, what's published, or stock.
    - If its conversion includes a count, it's bought in whole `each`, whichever quantity comes first. That goes for lists, the best purchase and `lacks`, and for any need that its conversion turns into a count.
13. An amount that the cook is shown is within half a percent of the exact one, if that's at least 0.0000000001 of its unit. For a count that rule 12 rounds up, the exact amount is the whole number.
14. A list that's within the limits is answered, or else gets 409 `too_large`, which says to ask for fewer meals. An everyday list is never refused, and nor is one that was answered and then bought.

## Other rules
- Names of ingredients and units ignore outer spaces, come back in lower case with `ß` as `ss`, and have at most 80 characters and no slash.
- An amount is a decimal above zero. So a third of a cup is entered as 0.333, and running out of something is a `DELETE`.
- An ingredient isn't `whole` until an editor says so. A null for either field of its `PUT` gives 400.
- Units and ingredients can be corrected but not deleted. A unit keeps its kind, and `g`, `ml` and `each` can't be changed. Those refusals, `other_kind` and `base_unit`, come first, even if the size is the same.
- A line or a part that rule 12 doesn't round up is shown in the unit that it was written in. Wherever an amount is shown to the nearest place, a half goes up.
- What to buy is rounded up to whole `g`, `ml` or `each`, after the meals have been added up.
- An ingredient that's needed in two kinds which its conversion doesn't connect counts as two things: it's on a list twice, and is two purchases.
- A line is replaced whole, by one replacement, and a replacement's parts aren't replaced in turn.
- In dinners and lists, a line is cooked as written unless a replacement is needed, for that line or to free its stock for another. That goes even for a line that the pantry is sure to cover, as when what's bought for other lines is rounded up. Older replacements are tried first.
- A shopping list buys only what the recipes name, and never more of it than they lack as written. So it may buy buttermilk where a lemon would have done.
- One purchase is one ingredient, in any amount. The best purchase's new dinners are alternatives for tonight, so each has to be possible, but not all together.
- The best purchase is the least amount that allows each of its dinners. A tie goes to the ingredient whose name sorts first, and between two kinds of one ingredient, to weight, then volume, then count.
- Asking a question takes nothing out of the pantry. Recording a meal does, by the catalog as it is then, and with only the replacements that the member names.
- Stock stays in the units that it was recorded in, and `took` gives it in those, even if that's a fraction of a dozen eggs. A meal passes over any row that can't be converted to what's needed, and an emptied row goes.
- A meal's record doesn't change with the catalog, and doesn't keep a recipe or a replacement from being deleted. Recording a household's 1,001st meal forgets the oldest, and puts nothing back.
- An undo puts back the units that the meal took, even if their sizes have been corrected. Only measuring or clearing an ingredient keeps it from being put back. Purchases and other meals don't, and nor does a `DELETE` that gives 404, as it does for an ingredient that a meal used up.
- A purchase or a meal that's sent again more than a day later counts again, even under the same `Idempotency-Key`. A meal that's repeated within the day takes nothing: it gets its first 201 even after an undo, but a member who has been removed gets 409 `already_done`, with nothing shown.
- A household has one open invitation at most. It ends when it's used or replaced, or when anyone leaves or is removed. An owner can't leave, and a household can't be deleted.
- Someone outside a household gets 404 for it, even an admin.
- Quotas, which give 409 `full`: 500 units, 5,000 ingredients, 5,000 recipes, 5 replacements for an ingredient, 20 households for an owner, 50 members, and 20,000 items in a pantry.
- Sizes, which give 400: 1,000 people, 40 lines in a recipe, 4 parts in a replacement, 30 meals on a list, and 1,200 items in a purchase. A body of over 1 MiB gives 413, except that a purchase's may have 2 MiB.
- A server works on four questions at once, and on at most two for one account. The rest wait, with accounts taking turns. A question is dropped if its caller hangs up, and gets a 5xx if it isn't answered in two minutes.
