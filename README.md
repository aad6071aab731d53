# Where the Card Originates

An HTTP service on Postgres that decides a memory card's country of origin, stage by stage. Staff
enter agreements, parts and assemblies, and suppliers declare their parts' origins and costs. A
worksheet judges the deepest assemblies first, and carries each verdict upward. It ends with the
price rises that would lose the status, or the single supplier changes that would gain it.
Staff issue statements of origin, which keep their evidence, and see which of them no longer hold.
NOTES.md has the rules that must always hold, and those that the spec left to us.

## Running it
Build it with `stet build`. Then set `DATABASE_URL` to an empty Postgres database, and `ADMIN_TOKEN`
to a secret of 16 bytes or more, and run `tmp/main`. It listens on `HOST` and `PORT`
(127.0.0.1:8080), and `HOSTS` lists any other names that it answers to.

```sh
call() { curl -s -X "$2" "localhost:8080$3" -H "authorization: Bearer $1" --json "${4:-}"; }

call "$ADMIN_TOKEN" POST /accounts '{"name":"Kofu Silicon","role":"supplier"}'  # {"id":2}
kofu=$(call "$ADMIN_TOKEN" POST /accounts/2/token | cut -d'"' -f4)

call "$ADMIN_TOKEN" PUT /agreements/rcep \
  '{"name":"RCEP","countries":["JP","KR","CN"],"threshold":40,"rolls_up":true}'
call "$ADMIN_TOKEN" PUT /parts/die \
  '{"name":"NAND die","estimated_cost":20,"supplier":2,"approved_suppliers":[2]}'
call "$ADMIN_TOKEN" PUT /parts/controller \
  '{"name":"Controller","estimated_cost":50,"supplier":2,"approved_suppliers":[2]}'
call "$ADMIN_TOKEN" PUT /parts/shell '{"name":"Shell","estimated_cost":95,"approved_suppliers":[]}'
call "$kofu" PUT /declarations/die '{"origin":"JP","cost":20}'
call "$kofu" PUT /declarations/controller '{"origin":"TW","cost":50}'

call "$ADMIN_TOKEN" PUT /assemblies/package '{"name":"Flash package","made_in":"JP",
  "tariff_code":"854232","own_value":10,"parts":{"die":2,"controller":1}}'
call "$ADMIN_TOKEN" PUT /assemblies/card '{"name":"Memory card","made_in":"JP",
  "tariff_code":"852351","own_value":5,"parts":{"shell":1},"subassemblies":{"package":1}}'

call "$ADMIN_TOKEN" GET /agreements/rcep/worksheets/card
```
The package is 50% local, so it qualifies and counts as wholly local. That makes the card 52.5%
local, and its origin is JP. It would lose that if the controller cost 25.0001 yen more, or the
shell 62.5001 more.

An undeclared part, such as the shell, stays foreign in every stage above it, even under roll-up.
Each stage's `undeclared` is the value of all such parts in one piece of it, at any depth. Without
the controller's declaration, the package would carry up only 50 as local, and the card would fail
at 27.5%.

An undeclared part is worth its estimate. But a withdrawal keeps the cost that was withdrawn, and
while that supplier is the current one, the part is worth the higher of the two. That lasts until
the supplier declares again, or is left out of the part's approved ones. **A part that was never
declared has only its estimate, and one that's too low can make a product qualify.** The same goes
for one that was withdrawn before this service kept such costs.

If an agreement has `"rolls_down":true`, a stage that's below its threshold carries all of its value
up as foreign. Its own `value` and `local_percent` are unchanged. The term is false if it's left
out, and is independent of `rolls_up`.

Indirect materials, such as dicing tape, are used up in making a product. An agreement can list up
to 200 of their part codes, as in `"indirect_parts":["tape"]`. Under that agreement a listed part is
local whichever country it's declared from, and is then like any other local part. Its cost and its
`declared_origin` are shown as usual. **A listed part that's undeclared still counts as foreign,** so
its current supplier has to declare it. The list is empty if it's left out, and is shown as it was
sent. A code needn't name a part yet, doesn't keep one from being deleted, and never stands for an
assembly.

Country codes are compared as written. So "EU" doesn't cover "DE", and staff must list each member.

| Route | Who | What |
|-|-|-|
| `GET`, `POST /accounts` | Staff | An account's `role` is `staff` or `supplier`. Only the admin adds `staff`, and others get 403 |
| `POST /accounts/:id/token` | Staff | A new token, which ends the last one. Only the admin gets one for another staff account, and others get 403. For the admin's own, change `ADMIN_TOKEN` instead |
| `GET`, `PUT`, `DELETE /agreements/:code` | Staff | It may also have `"tariff_thresholds":{"8542":50}`, `"rolls_down":true` and `"indirect_parts":["tape"]` |
| `GET`, `PUT`, `DELETE /parts/:code` | Staff | `GET` shows each approved supplier's declaration and `withdrawn_cost` |
| `GET`, `PUT`, `DELETE /assemblies/:code` | Staff | `own_value` is labor, overhead and profit |
| `GET /agreements`, `/parts`, `/assemblies` | Staff | Their codes and names |
| `GET /agreements/:code/worksheets/:assembly` | Staff | `qualifies`, `origin`, `parts`, `stages`, `price_rises` and `supplier_changes` |
| `GET /declarations` | A supplier | The parts that it's approved for |
| `PUT`, `DELETE /declarations/:part` | A supplier | Declares a part, or withdraws that |
| `POST /statements` | Staff | Issues a statement of origin, and replies with its `number` |
| `GET /statements/:number` | Staff | The statement, and its evidence as it was at issue |
| `POST /statements/:number/revocation` | Staff | Revokes it, once, with a `reason` of 1 to 200 characters |
| `GET /statements/:number/check` | Staff | Its `standing` today, and the `changes` since its issue |
| `GET /statements` | Staff | Filtered by any of `agreement`, `product`, `standing` and `on`, a date in the period |

A list has up to 100 `items`. Pass its `next` as `?after=` for the rest. A request's body has up to
65,536 bytes.

## Statements of origin
```sh
call "$ADMIN_TOKEN" POST /statements '{"agreement":"rcep","product":"card",
  "importer":"Busan Media","from":"2027-04-01","until":"2028-03-31"}'  # {"number":1}
call "$kofu" PUT /declarations/controller '{"origin":"TW","cost":80}'
call "$ADMIN_TOKEN" GET /statements/1/check
# {"standing":"lost","changes":{"terms":false,"parts":["controller"],"assemblies":[]}}
call "$ADMIN_TOKEN" GET '/statements?standing=lost'
```
The period includes both dates, and may be past or future. `until` is no earlier than `from`, and is
before its anniversary, which for 29 February is 1 March. The first of these that applies refuses a
statement: malformed input (400), `bad_period`, `unknown_agreement`, `unknown_product`,
`bill_too_large` (all 422) and `not_qualifying` (409).

An `importer` or a `reason` that's nothing but white space, such as the full-width U+3000, is
malformed. Any other is kept as it was sent. Blank ones that an earlier release stored are still
shown.

A statement shows the five fields that were sent, `number`, `issued_at`, `issued_by` and `revoked`.
Its evidence is the agreement's `terms`, and the worksheet's `origin`, `parts` and `stages`, with
each `name` and `supplier_name`. Nothing edits or deletes a statement.

Its `standing` is judged afresh for each check or page, whatever the period. It's the first of:
- `revoked`.
- `unknown`: the agreement or the product is gone, or the bill is now too large.
- `lost`: the product doesn't qualify, or has another origin.
- `holds`.

`changes` is null for the first two. Otherwise it says what differs from the evidence, names aside:
- `terms`: whether the set of countries, any threshold, roll-up, roll-down or the set of indirect
  parts does, even if the product uses none of those. A statement from before there were indirect
  parts has no such list in its `terms`, and is checked as if it had an empty one.
- `parts`: those that joined or left, or have another supplier, declared origin or total value.
- `assemblies`: those that joined or left, or have another country, tariff code, own value,
  component or quantity.

The list's `product` matches a statement's own product, and not what goes into it. So the card's
statements aren't under `?product=package`. The first of these that applies refuses a list:
- 400: a malformed filter, or any name but `agreement`, `product`, `standing`, `on`, `after` and
  `limit`. Other routes ignore names that they don't know.
- 422 `unknown_agreement`: no agreement has that code today, and no statement was issued under it.
- 422 `unknown_product`: no assembly has that code today, and no statement was issued for it.

Only the last page of the list is short, so an empty `?standing=lost` means that none is. For that,
each page that's filtered by standing judges every product that the other filters leave. That takes
under a second for 2,000 statements over 200 products of 40 parts, and grows with the products. A
page that would take over 30 seconds fails, and is never cut short.

## Upgrading and going back
A release brings the database up to date as it starts. Once this one has started on a database, a
release that doesn't know all of an agreement's terms exits with an error, since its verdicts would
be wrong. Today that's any release from before `indirect_parts`. **That's only checked at startup,
so older copies that are already running have to be stopped first.**

A restart or an upgrade ends no token. Earlier releases let any staff add a staff account or get its
token, so after upgrading from one, the admin should look through those accounts and replace their
tokens.

## Backups
### To back up
The service can keep running.
```sh
pg_dump --format=custom --file=backup.dump "$DATABASE_URL"
```

### To restore
1. Stop every copy of the service.
2. Create an empty database that the service's Postgres user owns, and set `DATABASE_URL` to it.
3. Run these. The second ends every stored token, since the backup may have some that were replaced
   later. Run it after any other kind of restore too, such as from a snapshot or to a point in time.
   ```sh
   pg_restore --no-owner --single-transaction --dbname="$DATABASE_URL" backup.dump
   psql "$DATABASE_URL" --command='update account set token_hash = null'
   ```
4. Once both have succeeded, start the service. Every token but `ADMIN_TOKEN` now gets 401, until
   its account is given a new one by `POST /accounts/:id/token`.

**Nothing can know what came after the backup.** Later statements and revocations are gone, like
every other later change. So a statement that was revoked since is no longer revoked, and **the
numbers of the later statements will be given again,** perhaps to other importers.

## What's proved
The proofs start once an agreement and a product's bill (all of its parts and assemblies) have been
loaded, and they end before the answer is sent or stored. So these are only tested:
- Which rows are read and written, and the JSON.
- That the parts, assemblies and terms that are judged are the ones that were entered. That includes
  an agreement's countries, thresholds, roll-up and roll-down.
- Who a token belongs to, and whether that's staff.

The proofs say that an answer is right, and not that every request gets one.

### Parts
- A part that its current supplier hasn't declared counts as foreign in every stage above it, under
  any agreement. A stage's `undeclared` is exactly the value of those parts.
- An undeclared part is worth its estimate, or its current supplier's withdrawn cost if higher.
- A declared part is worth its declared cost. It's local exactly when the agreement lists its origin
  among the countries, or its code among the indirect parts. So with an empty list, only its origin
  counts.
- A code in `indirect_parts` changes no value or verdict unless it names a declared part of the
  bill. Listing more parts never costs a stage its status.
- Withdrawing a declaration never makes a stage qualify, as long as its cost is kept. Keeping it is
  only tested.

### Stages
- A stage is judged after all that goes into it, and the product is judged last. Putting the
  assemblies in that order changes none of their components or quantities.
- Local and foreign value add up exactly to the total, and a stage's total is what it costs,
  whatever the verdicts below it.
- A stage qualifies exactly when it's made in one of the agreement's countries, and its unrounded
  local share reaches the most specific threshold.
- A subassembly's foreign value becomes local only if it qualifies and the agreement rolls up.
  Without roll-up, a stage's local value is at most that of its local parts, plus the own value
  that's added in the agreement's countries.
- A stage that's made outside those countries carries up nothing local. One that's made inside them
  but misses its threshold carries up just its local value, or none if the agreement rolls down.

### Worksheets
- Each worksheet is worked out afresh, for the agreement and the product in its path.
- It shows each part, stage and line as it was judged, and a stage's lines and own value add up to
  its value. The origin is where the product is made, and is null unless it qualifies.
- A product that qualifies is shown its price rises, with the smallest first. Each would lose the
  status, and no smaller rise in that part would. A part is only left out if no cost up to the limit
  of 100,000,000 yen would lose it.
- A product that doesn't qualify is shown every single change of supplier after which it would, and
  no other. Only suppliers that have declared the part count, each at its declared origin and cost.

### Statements
- A statement is only issued for an allowed period, which is never over 366 days.
- It's only issued if its own product qualifies under its own agreement, as they were read in the
  transaction that saves it.
- Its evidence is that agreement's terms, and the worksheet's origin, parts and stages. Those show
  that the product was made in the stated country, which is one of the agreement's, and that its
  exact share reaches the threshold.
- A statement is never issued to a blank importer, or revoked for a blank reason.
- A check says `revoked` exactly when it finds a revocation. When it says `holds` or `lost`, it
  agrees with a fresh worksheet for the statement's own agreement and product. The `unknown`
  standing and the `changes` are only tested.
- The list works out `holds` and `lost` in the same way. Showing each beside the right statement is
  only tested.

### Access
- Only staff can call a route, other than `/healthz` and the three under `/declarations`.
- A supplier's declarations are looked up and changed under its own account, and the compiler checks
  that all SQL gets its tables from src/access.stet. That a supplier sees nothing else, such as an
  estimate or the name of a part that it isn't approved for, is only tested.

## What's checked at run time
- That no assembly goes into itself. The route refuses a circle, and so does the database, at the
  commit of any line that's added or changed.
- That a bill has each assembly after all that go into it. Its type tests that whenever one is made,
  so a wrong order would fail the request and give no verdict.
- That a stored token hasn't been replaced while its request was arriving. It's looked up again in
  each write's own transaction, and the compiler checks that no route skips that.
- That only the admin adds a staff account, or changes one that isn't the caller's own. Every write
  to the accounts carries that condition, from src/access.stet.
- That no statement of origin or revocation is updated or deleted, and that no statement has two
  revocations or shares its number. The database refuses those.
- That a release knows all of an agreement's terms. One that lacks the latest such migration exits.
- That no amount overflows. One that did would fail the request too.

## What's only tested
- Reading the right rows, finding an order for the assemblies, repeating no advice, and writing the
  JSON. Generated bills are sent over HTTP, and every field of their worksheets is compared with a
  plain model, under pairs of agreements with different countries, indirect parts and other terms.
- That a withdrawal keeps its cost, until there's a new declaration or its supplier is dropped.
  Generated bills have their parts withdrawn over HTTP, and no stage's local share may rise.
- That agreements, sources and statements which an earlier release stored are still read, even with
  a blank importer or reason.
- That an agreement's indirect parts are stored and shown as they were sent, and that a list of over
  200 is refused.
- That a worksheet which is read while its bill, declarations and agreement are changing is that of
  one moment, and misses no change that had been answered.
- Storing a statement's evidence, finding its `changes`, and filtering and paging the list. Statements
  for generated bills are compared with a plain model after each change, under two agreements.
- That a list obeys every filter or is refused, and isn't empty just because a code names nothing.
- That a statement which is issued, checked or listed during changes is that of one moment, and
  misses no change that had been answered.
- That numbers have no gaps, when requests are refused or twenty arrive together.
- That a statement reads the same after what it names is changed or deleted, and after a restart.
- That an upgrade shuts out each release that lacks a term. slow/releases.py, which is run by hand,
  tries that with real earlier builds.
- That the steps above restore a backup and leave no stored token working, and that a restart or an
  upgrade ends none.
- That a page takes under 5 seconds with 2,000 statements over 200 products of 40 parts.
  slow/deep_lists.py, which is run by hand, tries the densest such products, and 24 lists at once.
- That a supplier changes only its own declarations, and that no reply to it depends on a rival's
  declarations, withdrawals or approvals, on an estimate, on an agreement's indirect parts, or on
  who is the current supplier.
- That staff can get suppliers' tokens and their own, and are refused any other.
- That staff who act at the same time can't close a circle between them.
- That a supplier's requests store no idempotency keys.
- That the largest amounts fit, and that a bill at every size limit is answered. The one that's
  tried takes about 4 seconds, but a contrived one could reach a request's limit of 30.
