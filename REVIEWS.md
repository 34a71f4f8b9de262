# Reviews

## 2027-01-07, at 4bc827d
I ran the built server on Postgres, and found two bugs. Neither is in the rounding of whole ingredients.

### Bugs
**1. A second admin can sign in as the first, whose token goes on working.**
- Input: with `ADMIN_TOKEN`, start a household and put 5 g of oil in its pantry, as the README's example does. Add an account with the role `admin`, and give it a token. That admin, who gets 404 for the pantry, sends `POST /accounts/1/token`. With the token that comes back, they set the oil to 1 g.
- Right answer: `ADMIN_TOKEN` now gets 401, or else the request for a token is refused. Rule 6 lets an admin sign in as a member, "which ends that member's token". README.md says that the route "ends the last", and NOTES.md that "an account is shut out by giving it a new token".
- What it did: 201, then 204, and both tokens work. `ADMIN_TOKEN` reads the pantry, now 1 g, and can still add admins. So the first admin gets no sign that someone else is in their household, and a leaked `ADMIN_TOKEN` isn't shut out, though the request succeeded. After a restart with another `ADMIN_TOKEN`, the second admin's token for account 1 still opens the pantry and adds admins.

**2. A shopping list that's within every limit gets a 500.** It takes a catalog that's near the limits, so few households would meet it.
- Input: publish `f0` to `f1199`, and water, oil, salt and sugar, with no conversions. For k from 0 to 5,999, publish a replacement for `100 + (2k + 1) / 10^12` g of `f(k div 5)`, whose parts are 25 g of each of those four. Publish 30 recipes that serve 4, each with 100 g of 40 of the `f`s, using each once. With an empty pantry, ask for the list for all 30, for 4 people.
- Right answer: 100 g of each of the 1,200. Nothing is in stock, so no replacement can help. NOTES.md allows all these sizes, and gives only a question that takes two minutes a 5xx.
- What it did: 500 after about a second, "this needs more than a request's memory limit of 536870912 bytes". The first 28 meals fail too, and the first 26 are answered. Random amounts from 50 to 250 g fail likewise with 12 places, and are answered with 2 or 6.

### For the owner to decide
README.md or NOTES.md allows each of these, but they could hurt a user.
- **A dinner that can be cooked may be left off the list.** A recipe has 4, 4, 10, 2, 8, 11, 2, 5, 4, 2, 2, 7 and 11 g of 13 spices, and any of five blends replaces each, gram for gram. With 17, 13, 26, 6 and 10 g of the blends, it's `undecided`. Yet its shopping list is empty, and it can be recorded as that shows it. With nine such spices and too little of the blends, the best purchase already had an `undecided` recipe.
- **A small amount in a large unit is shown as far more than it is.** A recipe for 4 with 0.0004 kg of saffron tells one person to use 0.001 kg. That's ten times the right amount, and more than the pantry's 0.4 g.
- **Whole eggs are still fractions outside a meal's lines.** Five from `1 dozen` are recorded as 0.416666666667 dozen, which is the open question in NOTES.md. And if egg's conversion starts with 50 g, a household that has half an egg and needs five is told to buy 225 g, which is 4.5 eggs.
- **Each line is rounded by itself.** Halving a recipe that has one egg in each of two lines still takes two eggs, where one would do.
- **A line isn't partly replaced.** A recipe that needs 500 ml of buttermilk isn't listed for 490 ml of it, 100 ml of milk and 50 ml of lemon juice.
- **Ignoring case misspells some names.** `μαϊντανός` comes back as `μαϊντανόσ`, as `weißwurst` does as `weisswurst`.

### Tried, with nothing wrong
- 400 random catalogs against a model of my own in exact fractions, with whole ingredients that were marked and unmarked along the way. It checked dinners, best purchases, lists, about 3,000 meals and 900 undos, with purchases and measurements between them.
- Odd names, amounts, titles, fields and cursors. An outsider's request, and a key that's repeated, reused, or sent again after a 409 `short`.
- 50 callers at once, in one household and in 50. A `kill -9` during 600 meals that were retried under their keys: each was taken once.
- Twelve everyday lists of 21 or 30 meals, seven of them with `is_least: false`. Once bought, each stayed empty with its meals reversed, and after the first was cooked.
- 4,600 recipes that each reach the search's limit: the dinners took 19 s, and the best purchase 21 s.

## 2027-01-07, a second review, at 7f0d55b
I ran the built server on Postgres, looked where the review above didn't, and found one more bug. The code hasn't changed since that review, and I didn't try its two bugs again.

### Bugs
**1. A very long shopping list asks for much that the pantry already covers.** It takes about 600 lines whose ingredients have replacements, so few households would meet it.
- Input: publish `f0` to `f599`, and water, oil, salt, sugar and saffron, with no conversions. Give each `f` five replacements for 100 g of it, whose parts are 25, 26, 27, 28 or 29 g of each of water, oil, salt and sugar. Publish 30 recipes that serve 4, each with 100 g of 20 of the `f`s, using each once. The first also has 1 g of saffron. Stock 60,000 g of each of the four staples, which is over twice what any choice uses. Ask for the list for all 30, for 4 people.
- Right answer: 1 g of saffron. Once only that is bought, the service itself gives an empty list. README.md says that a long list is empty if the pantry covers it with a tenth to spare, and "asks for no more of an ingredient than was taken from such a pantry".
- What it did: in 0.6 s, it asked for the saffron and 100 g each of 108 `f`s, with `is_least: false`. The first 28 meals get the right answer. With 40 lines in each recipe, and the stock doubled, the list has 1,000 items.
- The first half of that sentence fails too. I drew six catalogs of 1,000 foods, each food with one to three replacements of one or two parts, and stocked a pantry for one choice of them, with a tenth to spare. For 30 meals of 25 lines, five of the six lists had 7 to 23 items. With 40 lines, all six had 78 to 128. With 150 or 300 foods and up to 15 lines a meal, every such list was right.
- Rule 4 accepts a list with `is_least: false`, and these are flagged. So the owner may prefer to have README.md's sentence say how long a list it holds for.

### For the owner to decide
README.md or NOTES.md allows each of these, but they could hurt a user.
- **An everyday list may have an item that one replacement would remove.** Of 150 lists of 14 to 30 meals from test/everyday's catalog, 49 had `is_least: false`. In 21 of those, cooking just one line another way lowers an amount and raises none. In nine, an item of up to 254 g isn't needed at all.
- **A third that's entered as 0.333 can cost a whole egg.** If one egg replaces 0.333 cup of mayonnaise, a recipe with 1 cup calls for four eggs, and isn't listed for a household that has three. A line of 0.167 dozen is three eggs.
- **Measuring an ingredient in one kind wipes its stock in another.** With no conversion, lemons by count and by volume are "two things" on a list. But a `PUT` of 3 each of lemon, and then one of 50 ml, leaves only the 50 ml.
- **A recipe that's edited during dinner changes what the meal takes.** A member is shown 100 g of rice, and an editor then makes it 300 g of rice and 50 g of butter. Recording the meal gives 201 and takes those, and only `took` shows it.

### Tried, with nothing wrong
- Two servers on one database, with 24 callers who cooked, undid, bought up to 1,200 items and edited ingredients at once. Every pantry added up, and no request was refused. A key that was sent to both servers counted once.
- Cutting the database's connections 12 times during 3,000 purchases that were retried under their keys: each counted once.
- A member who's removed while their question waits gets 404. One whose token is replaced was still answered 7 s later, but not a minute later. Keys that were repeated under a new token, or after leaving the household.
- One account with 18 households can't crowd out another's questions, and a question that's running is dropped when its caller hangs up.
- 5,000 recipes in cups, spoons, ounces and pounds, with five pantries. Paging through the dinners repeated none, and none was `undecided`. The best purchase added just the dinners that it promised, and each list's meals could be recorded in a shuffled order.
- The full-size catalog with six best purchases at once, which took up to 34 s and 1.9 GB. Paging through all 5,000 of its dinners takes 80 s, at 1.6 s a page.
- Names such as `null`, `{a,b}`, `a%2Fb` and `a\b`, through a list, a purchase and a meal. Amounts with a million digits, NUL in text, the quotas on members and households, a history of 1,030 meals recorded ten at a time, and the README's examples.
