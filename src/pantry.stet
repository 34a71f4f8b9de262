// Members record what's in their household's pantry. An ingredient has a row for each unit that it
// was recorded in, so nothing is converted or rounded on the way in.
import error
import json { Json }
import sql { Row }
import server/db { Tx }
import server/http
import server/verbs { Verbs }
import ./access { Member }
import ./amount { Amount, BoughtAmount }
import ./fraction { Fraction, Ratio }
import ./ingredients
import ./measures { Held, Portion, Quantity }
import ./name { Name }
import ./quota
import ./units

pub fn add_routes(edit router: http.Router<Text>) {
  router.change("PUT /households/:household/pantry/:ingredient", set_stock)
  router.change("DELETE /households/:household/pantry/:ingredient", clear_stock)

  // A full pantry of the longest amounts can take more than the usual 250 ms to show.
  router.with(http.Options { cpu: 2s }, group => {
    group.query("GET /households/:household/pantry", show_pantry)
  })

  // The longest shopping list has to fit, even if its sender's JSON escapes all of its names.
  router.with(http.Options { max_body: 2 << 20 }, group => {
    group.change("POST /households/:household/purchases", add_purchase)
  })
}

// A row holds its portion, less a fraction if 12 places can't say what a meal left. So a purchase
// only ever has to add to the decimal.
data StockRow is Row { portion: Portion, less: Fraction? }

spec fn StockRow.holds(self, amount: Ratio) -> Bool {
  less = @less else return @portion.amount.value().equals(amount)
  @portion.amount.value().is_sum_of(amount, less.value())
}

fn StockRow.of(held: Held) -> StockRow {
  claim result.holds(held.amount.value())

  amount = Amount.at_least(held.amount)
  less = amount.exact().minus(held.amount)
  StockRow {
    portion: Portion { ingredient: held.ingredient, amount, unit: held.unit },
    less: if less.is_zero() { none } else { less },
  }
}

fn StockRow.exact(self) -> Held {
  claim @holds(result.amount.value())

  var held = @portion.exact()
  if @less is some(less) { held.amount = held.amount.minus(less) }
  held
}

fn StockRow.shown(self) -> Portion {
  if @less is none { @portion } else { @exact().shown() }
}

fn in_order(edit tx: Tx, rows: sql.Writable<access.Stock>) -> List<StockRow> {
  tx.all<StockRow>("select * from {rows} order by ingredient, unit")
}

pub fn load(member: Member, edit tx: Tx) -> List<Held> {
  in_order(edit tx, access.stock(member)).map(row => row.exact())
}

pub fn load_named(member: Member, edit tx: Tx, names: [Name]) -> List<Held> {
  in_order(edit tx, access.stock(member).where("ingredient = any({names})")).map(row => row.exact())
}

data Contents is Json { items: List<Portion> }

fn show_pantry(member: Member, edit tx: Tx) -> Contents {
  Contents { items: in_order(edit tx, access.stock(member)).map(row => row.shown()) }
}

// This is all that there is of the ingredient, whatever units it was recorded in before.
fn set_stock(member: Member, edit tx: Tx, ingredient: Name, measured: Quantity) {
  if not ingredients.is_published(edit tx, ingredient) {
    fail error.not_found("that isn't a published ingredient")
  }

  _ = units.kinds_of(edit tx, [measured.unit], _ => "unit")
  tx.execute("delete from {access.stock(member)} where ingredient = {ingredient}")
  add_stock(member, edit tx, [Portion { ingredient, amount: measured.amount, unit: measured.unit }])
  cancel_put_backs(member, edit tx, ingredient)
}

fn clear_stock(member: Member, edit tx: Tx, ingredient: Name) {
  tx.must_change("delete from {access.stock(member)} where ingredient = {ingredient}")
  cancel_put_backs(member, edit tx, ingredient)
}

// A measurement is the truth, so undoing an earlier meal mustn't add to it.
fn cancel_put_backs(member: Member, edit tx: Tx, ingredient: Name) {
  tx.execute("delete from {access.put_backs(member)} where ingredient = {ingredient}")
}

data Item { ingredient: Name, amount: BoughtAmount, unit: Name }
type Items = List<Item> where it.size <= quota.items_in_a_purchase
data Bought is Json { items: Items }

fn add_purchase(member: Member, edit tx: Tx, bought: Bought) {
  portions = bought.items.map(item => {
    Portion { ingredient: item.ingredient, amount: item.amount.amount, unit: item.unit }
  })

  ingredients.check_published(edit tx, portions, at => "items[{at}]")
  add_stock(member, edit tx, portions)
}

fn add_stock(member: Member, edit tx: Tx, portions: [Portion]) {
  stock = access.stock(member)

  // Rows are changed in one order, so that two purchases can't deadlock.
  for portion in portions.sorted_by(one => (one.ingredient, one.unit)) {
    tx.execute("""
      insert into {stock} (ingredient, unit, amount)
      values ({portion.ingredient}, {portion.unit}, {portion.amount})
      on conflict (household, ingredient, unit) do update set amount = stock.amount + excluded.amount
      """)
  }

  check_size(member, edit tx)
}

fn check_size(member: Member, edit tx: Tx) {
  rows = tx.one<Int>("select count(*) from {access.stock(member)}")
  quota.check_total(rows, quota.items_in_a_pantry)
}

// Takes a part of each of these rows, which were loaded in the same transaction. Returns the parts
// that aren't zero.
pub fn take_out(member: Member, edit tx: Tx, rows: [Held], parts: [Held]) -> List<Held> {
  var took = List<Held>(), left = List<Held>()
  for at, part in parts {
    if part.amount.is_zero() { continue }
    took.push(part)
    left.push(Held { ..part, amount: rows[at].amount.minus(part.amount) })
  }

  save_rows(member, edit tx, left)
  took
}

// `took` is from one call of `take_out`, so it has no row twice.
pub fn put_back(member: Member, edit tx: Tx, took: [Held]) {
  rows = load_named(member, edit tx, Set.of(took.map(one => one.ingredient)).keys())
  there = Map.of(rows, row => ((row.ingredient, row.unit), row.amount))
  save_rows(member, edit tx, took.map(one => {
    amount = there.get((one.ingredient, one.unit)) else return one
    Held { ..one, amount: amount.plus(one.amount) }
  }))

  check_size(member, edit tx)
}

// An empty row goes. They're changed in the same order as a purchase's.
fn save_rows(member: Member, edit tx: Tx, rows: [Held]) {
  stock = access.stock(member)
  for row in rows.sorted_by(one => (one.ingredient, one.unit)) {
    if row.amount.is_zero() {
      tx.execute("delete from {stock} where ingredient = {row.ingredient} and unit = {row.unit}")
      continue
    }

    StockRow { portion, less } = StockRow.of(row)
    tx.execute("""
      insert into {stock} (ingredient, unit, amount, less)
      values ({portion.ingredient}, {portion.unit}, {portion.amount}, {less})
      on conflict (household, ingredient, unit)
      do update set amount = excluded.amount, less = excluded.less
      """)
  }
}
