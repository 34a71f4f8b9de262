// The tables.
import server/db
import server/idempotency_sql
import server/owned

pub type Migrations {}

// At startup the server runs any of these that it hasn't run before. To change a table, add a step
// at the end, and never edit one that has run.
pub Migrations is db.Schema {
  steps = [
    db.app_id("c1e374156e16c9f6"),
    idempotency_sql.create_table,
    db.step(
      "create_account",
      """
        create table account (
          id bigserial primary key,
          name text not null,
          role text not null,
          token_hash bytea unique);
        insert into account (name, role) values ('admin', 'admin')
        """,
    ),
    db.step(
      "create_unit",
      """
        create table unit (
          name text primary key,
          kind text not null check (kind in ('weight', 'volume', 'count')),
          size numeric not null check (size > 0));
        insert into unit values ('g', 'weight', 1), ('ml', 'volume', 1), ('each', 'count', 1)
        """,
    ),
    db.step(
      "create_ingredient",
      """
        create table ingredient (name text primary key);
        create table conversion (
          ingredient text not null references ingredient,
          position integer not null,
          amount numeric not null check (amount > 0),
          unit text not null references unit,
          primary key (ingredient, position))
        """,
    ),
    db.step(
      "create_recipe",
      """
        create table recipe (
          id bigserial primary key,
          title text not null,
          serves integer not null check (serves > 0),
          method text not null);
        create table recipe_line (
          recipe_id bigint not null references recipe on delete cascade,
          position integer not null,
          ingredient text not null references ingredient,
          amount numeric not null check (amount > 0),
          unit text not null references unit,
          primary key (recipe_id, position))
        """,
    ),
    db.step(
      "create_replacement",
      """
        create table replacement (
          id bigserial primary key,
          ingredient text not null references ingredient,
          amount numeric not null check (amount > 0),
          unit text not null references unit);
        create index replacement_by_ingredient on replacement (ingredient, id);
        create table replacement_part (
          replacement_id bigint not null references replacement on delete cascade,
          position integer not null,
          ingredient text not null references ingredient,
          amount numeric not null check (amount > 0),
          unit text not null references unit,
          primary key (replacement_id, position))
        """,
    ),
    owned.create_memberships_table,
    db.step(
      "create_household",
      """
        create table household (
          id text primary key,
          name text not null,
          owner_id text not null,
          invitation_hash bytea unique)
        """,
    ),
    db.step(
      "create_stock",
      """
        create table stock (
          household text not null references household,
          ingredient text not null references ingredient,
          unit text not null references unit,
          amount numeric not null check (amount > 0),
          primary key (household, ingredient, unit))
        """,
    ),
    db.step("add_stock_less", "alter table stock add column less text"),
    db.step(
      "create_meal",
      """
        create table meal (
          household text not null references household,
          id uuid not null,
          position bigint not null,
          recipe_id bigint not null,
          title text not null,
          eating integer not null,
          account_id bigint not null,
          cooked_at timestamptz not null,
          took text not null,
          primary key (household, id),
          unique (household, position))
        """,
    ),
    db.step(
      "create_put_back",
      """
        create table put_back (
          household text not null,
          meal_id uuid not null,
          ingredient text not null references ingredient,
          unit text not null references unit,
          amount text not null,
          primary key (household, meal_id, ingredient, unit),
          foreign key (household, meal_id) references meal on delete cascade);
        create index put_back_by_ingredient on put_back (household, ingredient)
        """,
    ),
    db.step(
      "add_ingredient_whole",
      "alter table ingredient add column whole boolean not null default false",
    ),
    db.step(
      "forbid_first_admin_token",
      """
        update account set token_hash = null where id = 1;
        alter table account add constraint first_admin_has_no_token check (id <> 1 or token_hash is null)
        """,
    ),
  ]
}
