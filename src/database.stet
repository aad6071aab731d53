// The tables.
import server/db
import server/db_rules
import server/idempotency_sql

pub type Migrations {}

// A line's assembly is neither its component, nor anything that goes into that. Migrations use
// this, so it can't be edited.
const closes_no_circle: Literal = """
  not exists (
    with recursive below (code) as (
      select new.component
      union
      select line.component from subassembly_line line join below on line.assembly = below.code)
    select from below where below.code = new.assembly)
  """

// At startup the server runs any of these that it hasn't run before. To change a table, add a step
// at the end, and never edit one that has run. A release that ignored one of an agreement's terms
// would give wrong verdicts, so the step that adds the latest term has to block rollbacks.
pub Migrations is db.Schema {
  steps = [
    // Another app has another id, so neither starts on the other's database. Only change it if you
    // copy this project to begin a new app.
    db.app_id("3efbfa3127e13879"),
    idempotency_sql.create_table,
    db.step(
      "create_account",
      """
        create table account (
          id bigserial primary key,
          name text not null,
          role text not null,
          token_hash bytea unique);
        insert into account (name, role) values ('admin', 'staff')
        """,
    ),
    db.step(
      "create_agreement",
      """
        create table agreement (
          code text primary key,
          name text not null,
          countries text[] not null,
          threshold numeric(5, 2) not null check (threshold > 0 and threshold <= 100),
          rolls_up boolean not null)
        """,
    ),
    db.step(
      "create_tariff_threshold",
      """
        create table tariff_threshold (
          agreement text not null references agreement on delete cascade,
          prefix text not null,
          threshold numeric(5, 2) not null check (threshold > 0 and threshold <= 100),
          primary key (agreement, prefix))
        """,
    ),
    // A source is a supplier that's approved for a part, with its declaration once it has made one.
    db.step(
      "create_part",
      """
        create table part (
          code text primary key,
          name text not null,
          estimated_cost numeric(13, 4) not null check (estimated_cost > 0));
        create table source (
          part text not null references part on delete cascade,
          supplier bigint not null references account,
          is_current boolean not null default false,
          origin text,
          cost numeric(13, 4) check (cost > 0),
          check ((origin is null) = (cost is null)),
          primary key (part, supplier));
        create index on source (supplier, part);
        create unique index on source (part) where is_current
        """,
    ),
    db.step(
      "create_assembly",
      """
        create table assembly (
          code text primary key,
          name text not null,
          made_in text not null,
          tariff_code text not null,
          own_value numeric(13, 4) not null check (own_value >= 0));
        create table part_line (
          assembly text not null references assembly on delete cascade,
          component text not null references part,
          quantity integer not null check (quantity > 0),
          primary key (assembly, component));
        create index on part_line (component);
        create table subassembly_line (
          assembly text not null references assembly on delete cascade,
          component text not null references assembly,
          quantity integer not null check (quantity > 0),
          primary key (assembly, component));
        create index on subassembly_line (component)
        """,
    ),
    db_rules.on_insert("new_line_closes_no_circle", "subassembly_line", closes_no_circle),
    db_rules.on_update("changed_line_closes_no_circle", "subassembly_line", closes_no_circle),
    // The admin's one token is ADMIN_TOKEN, so changing that setting ends all access as the admin.
    db.step(
      "admin_has_no_stored_token",
      """
        update account set token_hash = null where id = 1;
        alter table account add constraint admin_has_no_stored_token
          check (id <> 1 or token_hash is null)
        """,
    ),
    // A source keeps the cost of a declaration that was withdrawn, until it has a new one.
    db.step(
      "add_source_withdrawn_cost",
      """
        alter table source
          add column withdrawn_cost numeric(13, 4) check (withdrawn_cost > 0),
          add constraint declared_or_withdrawn check (cost is null or withdrawn_cost is null)
        """,
    ),
    db.step(
      "add_agreement_rolls_down",
      "alter table agreement add column rolls_down boolean not null default false",
    ),
    // A statement outlives its agreement and its product, so those aren't foreign keys. Its dates
    // are text that sorts as they do, since a `date` can't be in the year 0000. Its evidence is
    // JSON as text, since `jsonb` would respell it.
    db.step(
      "create_statement",
      """
        create table statement (
          number bigint primary key check (number > 0),
          agreement text not null,
          product text not null,
          importer text not null,
          valid_from text collate "C" not null,
          valid_until text collate "C" not null check (valid_until >= valid_from),
          issued_at timestamptz not null,
          issued_by bigint not null references account,
          terms text not null,
          origin text not null,
          parts text not null,
          stages text not null)
        """,
    ),
    db_rules.on_update("statement_never_changes", "statement", "false"),
    db_rules.on_delete("statement_is_never_deleted", "statement", "false"),
    db.step(
      "create_revocation",
      """
        create table revocation (
          statement bigint primary key references statement,
          revoked_at timestamptz not null,
          revoked_by bigint not null references account,
          reason text not null)
        """,
    ),
    db_rules.on_update("revocation_never_changes", "revocation", "false"),
    db_rules.on_delete("revocation_is_never_deleted", "revocation", "false"),
    // A listed code needn't name a part, so these aren't foreign keys.
    db.step(
      "add_agreement_indirect_parts",
      "alter table agreement add column indirect_parts text[] not null default array[]::text[]",
    ).block_rollback(),
  ]
}
