# Reviews

## 2027-01-07, at 4bc827d
I ran the built server on Postgres, and found two bugs. Neither is in the rounding of whole ingredients.

### Bugs
**1. A second admin can sign in as the first, whose token goes on working.**
- Input: with `ADMIN_TOKEN`, start a household and put 5 g of oil in its pantry, as the README's example does. Add an account with the role `admin`, and give it a token. That admin, who gets 404 for the pantry, sends `POST /accounts/1/token`. With the token that comes back, they set the oil to 1 g.
- Right answer: `ADMIN_TOKEN` now gets 401, or else the request for a token is refused. Rule 6 lets an admin sign in as a member, "which ends that member's token". README.md says that the route "ends the last", and NOTES.md that "an account is shut out by giving it a new token".
- What it did: 201, then 204, and both tokens work. `ADMIN_TOKEN` reads the pantry, now 1 g, and can still add admins. So the first admin gets no sign that someone else is in their household, and a leaked `ADMIN_TOKEN` isn't shut out, though the request succeeded. After a restart with another `ADMIN_TOKEN`, the second admin's token for account 1 still opens the pantry and adds admins.

**2. A shopping list that's within every limit gets a 500.** It takes a catalog that's near the limits, so few households would meet it.
- Input: publish `f0` to `f1199`, and water, oil, salt and sugar, with no conversions. For k from 0 to 5,999, publish a replacement for `100 + (2k + 1) / 10^12` g of `f(k div 5)`, whose parts are 25 g of each of those four. Publish 30 recipes that serve 4, each with 100 g of 40 of the `f`s, using each once. With an empty pantry, ask for the list for all 30, for 4 people.
- Right answer: 100 g of each of the 1,200. Nothing is in stock, so no replacement can help. NOTES.md allows all these sizes, and gives only a question that takes two minutes a 5xx.
- What it did: 500 after about a second, "this needs more than a request's memory limit of 536870912 bytes". The first 28 meals fail too, and the first 26 are answered. Random amounts from 50 to 250 g fail likewise with 12 places, and are answered with 2 or 6.

### For the owner to decide
README.md or NOTES.md allows each of these, but they could hurt a user.
- **A dinner that can be cooked may be left off the list.** A recipe has 4, 4, 10, 2, 8, 11, 2, 5, 4, 2, 2, 7 and 11 g of 13 spices, and any of five blends replaces each, gram for gram. With 17, 13, 26, 6 and 10 g of the blends, it's `undecided`. Yet its shopping list is empty, and it can be recorded as that shows it. With nine such spices and too little of the blends, the best purchase already had an `undecided` recipe.
- **A small amount in a large unit is shown as far more than it is.** A recipe for 4 with 0.0004 kg of saffron tells one person to use 0.001 kg. That's ten times the right amount, and more than the pantry's 0.4 g.
- **Whole eggs are still fractions outside a meal's lines.** Five from `1 dozen` are recorded as 0.416666666667 dozen, which is the open question in NOTES.md. And if egg's conversion starts with 50 g, a household that has half an egg and needs five is told to buy 225 g, which is 4.5 eggs.
- **Each line is rounded by itself.** Halving a recipe that has one egg in each of two lines still takes two eggs, where one would do.
- **A line isn't partly replaced.** A recipe that needs 500 ml of buttermilk isn't listed for 490 ml of it, 100 ml of milk and 50 ml of lemon juice.
- **Ignoring case misspells some names.** `μαϊντανός` comes back as `μαϊντανόσ`, as `weißwurst` does as `weisswurst`.

### Tried, with nothing wrong
- 400 random catalogs against a model of my own in exact fractions, with whole ingredients that were marked and unmarked along the way. It checked dinners, best purchases, lists, about 3,000 meals and 900 undos, with purchases and measurements between them.
- Odd names, amounts, titles, fields and cursors. An outsider's request, and a key that's repeated, reused, or sent again after a 409 `short`.
- 50 callers at once, in one household and in 50. A `kill -9` during 600 meals that were retried under their keys: each was taken once.
- Twelve everyday lists of 21 or 30 meals, seven of them with `is_least: false`. Once bought, each stayed empty with its meals reversed, and after the first was cooked.
- 4,600 recipes that each reach the search's limit: the dinners took 19 s, and the best purchase 21 s.
