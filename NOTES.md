# Notes

## Open questions about the spec
The spec is a short brief. These are the readings that the program takes.
- **Can a replacement cover part of a line?** No. A recipe's line is cooked as written, or is replaced whole by one replacement. A replacement's own parts aren't replaced in turn.
- **What is "one purchase"?** One ingredient, in whatever amount it takes. There are no prices or packet sizes. The new dinners are alternatives for tonight, so each has to be possible, but not all together.
- **Which shopping list, if several would do?** One that buys only what the recipes themselves name, and on which no amount could be lowered. So it may buy buttermilk where a lemon would have done.
- **Who signs people up?** An admin adds accounts and hands out their tokens.

## Rules that must always hold
1. A dinner that's listed can be cooked from what's in the pantry. An ingredient that's used twice, directly or in a replacement, is there for both uses.
2. A dinner that can be cooked isn't silently left out, not even by rounding.
3. Weight, volume and count convert into each other only through that ingredient's own conversion.
4. Buying exactly the shopping list makes all the chosen meals possible together, and no amount on it is more than it has to be.
5. The suggested purchase makes possible the dinners that it promises, and no other single purchase makes more.
6. Only a household's members see or change its pantry, and only editors change what's published.
7. A purchase that's recorded is neither lost nor counted twice.
