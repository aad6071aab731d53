# Where the Card Originates

A Japanese memory card maker pays lower import duties under a trade agreement when enough of a
card's value counts as local. This HTTP service works out whether it does, and keeps its data in
Postgres. Compliance staff enter the agreements, parts and assemblies, and suppliers declare their
parts' origins and costs.

Its main job is the **worksheet**, which says whether one product qualifies under one agreement, and
why. It also gives the price rises that would lose that status, or the single changes of supplier
that would gain it. Staff can then issue a **statement of origin** to an importer, and later see
whether that still holds. NOTES.md has the rules that must always hold, and some finer points.

## How a product is judged
A **part** is bought, and an **assembly** is made from parts and other assemblies, which are its
subassemblies. Making it adds its **own value**, which is labor, overhead and profit. Any assembly
can be asked about as a **product**, and its **bill** is everything that goes into it, at any depth.
Each assembly of the bill is one **stage**. The deepest stages are judged first, and the product is
judged last.

Value is **local** if it comes from one of the agreement's countries, and otherwise it's foreign. A
part goes by the origin that its current supplier declared, and an assembly's own value goes by
where it's made. A stage **qualifies** when it's made in one of those countries, and the local share
of its value is at least the agreement's **threshold**. If the product qualifies, its **origin** is
the country where it's made.

Each stage **carries up** its value into the stage above. By default, what's local stays local and
what's foreign stays foreign, but a stage that's made outside the agreement's countries carries up
all of its value as foreign. An agreement has these terms:

| Term | What it means |
|-|-|
| `countries` | Value from these is local. Codes are compared as written, so "EU" doesn't cover "DE", and staff must list each member. |
| `threshold` | This is the percentage that a stage has to reach. |
| `tariff_thresholds` | These replace it for some assemblies, as in `{"8542":50}`. Each is for 2, 4 or 6 digits, and the longest that begins an assembly's tariff code applies. There are none if it's left out. |
| `rolls_up` | With **roll-up**, a stage that qualifies carries up all of its value as local, except for its undeclared parts. |
| `rolls_down` | With **roll-down**, a stage that's below its threshold carries up all of its value as foreign. Its own `value` and `local_percent` don't change. This is independent of roll-up, and is false if it's left out. |
| `indirect_parts` | These are the codes of up to 200 parts that are used up in making a product, as in `["tape"]`. Once such a part is declared, it's local whichever country it's from. There are none if it's left out. |

A part is **undeclared** until its current supplier declares it. Such a part counts as foreign in
every stage above it, even under roll-up, and even if it's one of the `indirect_parts`. It's worth
the estimate that staff entered. But when a supplier withdraws a declaration, its cost is kept, and
while that supplier is the current one, the part is worth the higher of the two. That lasts until
the supplier declares again, or is left out of the part's approved ones.

## An example
You need Stet, Postgres, openssl, curl and jq. Run these in one shell, from the project's folder.

### Start the service
The example needs an empty database. If `DATABASE_URL` isn't set, `with-database` starts one for
development, and a new `DATA` folder gets a new one.
```sh
stet build
export ADMIN_TOKEN=$(openssl rand -hex 16) DATA=$(mktemp -d)
kit/bin/with-database tmp/main > service.log 2>&1 &
curl -s -o /dev/null --retry 60 --retry-delay 1 --retry-connrefused localhost:8080/healthz
```

### Enter a card
The card is a shell around a flash package, which has two dies and a controller. Kofu Silicon gets
account 2, and declares the dies and the controller. Nobody declares the shell.
```sh
call() { curl -s -X "$2" "localhost:8080$3" -H "authorization: Bearer $1" --json "${4:-}"; }

call "$ADMIN_TOKEN" POST /accounts '{"name":"Kofu Silicon","role":"supplier"}' | jq -c .
kofu=$(call "$ADMIN_TOKEN" POST /accounts/2/token | jq -r .token)

call "$ADMIN_TOKEN" PUT /agreements/rcep \
  '{"name":"RCEP","countries":["JP","KR","CN"],"threshold":40,"rolls_up":true}'
call "$ADMIN_TOKEN" PUT /parts/die \
  '{"name":"NAND die","estimated_cost":20,"supplier":2,"approved_suppliers":[2]}'
call "$ADMIN_TOKEN" PUT /parts/controller \
  '{"name":"Controller","estimated_cost":50,"supplier":2,"approved_suppliers":[2]}'
call "$ADMIN_TOKEN" PUT /parts/shell '{"name":"Shell","estimated_cost":95,"approved_suppliers":[]}'
call "$kofu" PUT /declarations/die '{"origin":"JP","cost":20}'
call "$kofu" PUT /declarations/controller '{"origin":"TW","cost":50}'

call "$ADMIN_TOKEN" PUT /assemblies/package '{"name":"Flash package","made_in":"JP",
  "tariff_code":"854232","own_value":10,"parts":{"die":2,"controller":1}}'
call "$ADMIN_TOKEN" PUT /assemblies/card '{"name":"Memory card","made_in":"JP",
  "tariff_code":"852351","own_value":5,"parts":{"shell":1},"subassemblies":{"package":1}}'
```
```json
{"id":2}
```

### Ask for its worksheet
The whole reply also shows each part, and each line of each stage. This picks out the answer.
```sh
call "$ADMIN_TOKEN" GET /agreements/rcep/worksheets/card |
  jq -c '{qualifies, origin}, (.stages[] | {assembly, local_percent, verdict}), .price_rises[]'
```
```json
{"qualifies":true,"origin":"JP"}
{"assembly":"package","local_percent":50,"verdict":"qualifies"}
{"assembly":"card","local_percent":52.5,"verdict":"qualifies"}
{"part":"controller","cost":50,"rise":25.0001}
{"part":"shell","cost":95,"rise":62.5001}
```
The card qualifies, and its origin is Japan. The package is worth 100 yen, and its dies and own
value make 50 of that local. That's over the threshold of 40%, so it rolls up as 100 local yen. With
the card's own 5, that makes 105 of the card's 200 yen local, or 52.5%. The card would lose its
status if the controller cost 25.0001 yen more, or the shell 62.5001 more. A product that doesn't
qualify has `supplier_changes` in place of those price rises.

### Issue a statement, and check it later
Here the controller gets dearer after the statement is issued, so the statement is lost.
```sh
call "$ADMIN_TOKEN" POST /statements '{"agreement":"rcep","product":"card",
  "importer":"Busan Media","from":"2027-04-01","until":"2028-03-31"}' | jq -c .
call "$kofu" PUT /declarations/controller '{"origin":"TW","cost":80}'
call "$ADMIN_TOKEN" GET /statements/1/check | jq -c .
```
```json
{"number":1}
{"standing":"lost","changes":{"terms":false,"parts":["controller"],"assemblies":[]}}
```
To stop the service, run `kill $!`.

## What to watch for
- **An estimate that's too low can make a product qualify.** A part that was never declared has only
  its estimate, and so does one that was withdrawn before this service kept such costs.
- **A worksheet only warns of price rises,** though a fall in a local price can lose the status too.
  The example's card fails if the die falls from 20 yen to 11.6666.
- **A declaration has no date, and outlasts a change to its part.** If staff enter another die under
  the same code and keep its supplier, what was declared for the old one still counts.
- **An empty `?standing=lost` says nothing of statements that are `unknown`.** Ask for those too.
- **`/healthz` doesn't ask the database,** so it answers 200 even while other requests get 503.

## Settings and routes
Outside development, set `DATABASE_URL` to a Postgres database that's empty at first, and run the
program by itself. `ADMIN_TOKEN` is the admin's token, and has to be a secret of 16 bytes or more.
The service listens on `HOST` and `PORT` (127.0.0.1:8080), and `HOSTS` lists any other names that it
answers to.

| Route | Who | What it does |
|-|-|-|
| `GET`, `POST /accounts` | Staff | An account's `role` is `staff` or `supplier`. Only the admin adds `staff`, and others get 403. |
| `POST /accounts/:id/token` | Staff | It gives a new token, which ends the last one. Only the admin gets one for another staff account, and others get 403. For the admin's own, change `ADMIN_TOKEN` instead. |
| `GET`, `PUT`, `DELETE /agreements/:code` | Staff | An agreement has a `name`, and the terms above. |
| `GET`, `PUT`, `DELETE /parts/:code` | Staff | `GET` shows each approved supplier's declaration and `withdrawn_cost`. |
| `GET`, `PUT`, `DELETE /assemblies/:code` | Staff | Its `parts` and `subassemblies` give the quantity of each code. |
| `GET /agreements`, `/parts`, `/assemblies` | Staff | These list codes and names. |
| `GET /agreements/:code/worksheets/:assembly` | Staff | It has `qualifies`, `origin`, `parts`, `stages`, `price_rises` and `supplier_changes`. A stage's `undeclared` is the value of the undeclared parts in one piece, at any depth. |
| `GET /declarations` | A supplier | It lists the parts that the supplier is approved for. |
| `PUT`, `DELETE /declarations/:part` | A supplier | These declare a part, and withdraw that. |
| `POST /statements` | Staff | It issues a statement of origin, and replies with its `number`. |
| `GET /statements/:number` | Staff | It shows the statement, and its evidence as it was at issue. |
| `POST /statements/:number/revocation` | Staff | It revokes the statement, once, with a `reason` of 1 to 200 characters. |
| `GET /statements/:number/check` | Staff | It gives the statement's `standing` today, and the `changes` since its issue. |
| `GET /statements` | Staff | It lists statements, filtered by any of `agreement`, `product`, `standing` and `on`, a date in the period. |
| `GET /healthz` | Anyone | It says that the service is running. |

A list has up to 100 `items`. Pass its `next` as `?after=` for the rest. A request's body has up to
65,536 bytes.

## Statements of origin
### Issuing one
The period includes both dates, and may be past or future. `until` is no earlier than `from`, and is
before its anniversary, which for 29 February is 1 March. The first of these that applies refuses a
statement: malformed input (400), `bad_period`, `unknown_agreement`, `unknown_product`,
`bill_too_large` (all 422) and `not_qualifying` (409).

An `importer` or a `reason` that's nothing but white space, such as the full-width U+3000, is
malformed. Any other is kept as it was sent. Blank ones that an earlier release stored are still
shown.

A statement shows the five fields that were sent, `number`, `issued_at`, `issued_by` and `revoked`.
Its evidence is the agreement's `terms`, and the worksheet's `origin`, `parts` and `stages`, with
each `name` and `supplier_name`. Nothing edits or deletes a statement.

### Checking one
A statement's `standing` is judged afresh for each check or page, whatever the period. It's the
first of these that applies:
- It's `revoked` if staff have revoked it.
- It's `unknown` if the agreement or the product is gone, or the bill is now too large.
- It's `lost` if the product doesn't qualify, or has another origin.
- Otherwise it `holds`.

`changes` is null for the first two. Otherwise it says what differs from the evidence, names aside:
- `terms` says whether the set of countries, any threshold, roll-up, roll-down or the set of
  indirect parts does, even if the product uses none of those. A statement from before there were
  indirect parts has no such list in its `terms`, and is checked as if it had an empty one.
- `parts` lists those that joined or left, or have another supplier, declared origin or total value.
- `assemblies` lists those that joined or left, or have another country, tariff code, own value,
  component or quantity.

### Listing them
The list's `product` matches a statement's own product, and not what goes into it. So the card's
statements aren't under `?product=package`. The first of these that applies refuses a list:
- It gets 400 for a malformed filter, or for any name but `agreement`, `product`, `standing`, `on`,
  `after` and `limit`. Other routes ignore names that they don't know.
- It gets 422 `unknown_agreement` if no agreement has that code today, and no statement was issued
  under it.
- It gets 422 `unknown_product` if no assembly has that code today, and no statement was issued for
  it.

Only the last page of the list is short, so an empty `?standing=lost` means that none is. For that,
each page that's filtered by standing judges every product that the other filters leave. That takes
under a second for 2,000 statements over 200 products of 40 parts, and grows with the products. A
page that would take over 30 seconds fails, and is never cut short.

## Upgrading and going back
A release brings the database up to date as it starts. Once this one has started on a database, a
release that doesn't know all of an agreement's terms exits with an error, since its verdicts would
be wrong. Today that's any release from before `indirect_parts`. **That's only checked at startup,
so older copies that are already running have to be stopped first.**

A restart or an upgrade ends no token. Earlier releases let any staff add a staff account or get its
token, so after upgrading from one, the admin should look through those accounts and replace their
tokens.

## Backups
### To back up
The service can keep running.
```sh
pg_dump --format=custom --file=backup.dump "$DATABASE_URL"
```

### To restore
1. Stop every copy of the service.
2. Create an empty database that the service's Postgres user owns, and set `DATABASE_URL` to it.
3. Run these. The second ends every stored token, since the backup may have some that were replaced
   later. Run it after any other kind of restore too, such as from a snapshot or to a point in time.
   ```sh
   pg_restore --no-owner --single-transaction --dbname="$DATABASE_URL" backup.dump
   psql "$DATABASE_URL" --command='update account set token_hash = null'
   ```
4. Once both have succeeded, start the service. Every token but `ADMIN_TOKEN` now gets 401, until
   its account is given a new one by `POST /accounts/:id/token`.

**Nothing can know what came after the backup.** Later statements and revocations are gone, like
every other later change. So a statement that was revoked since is no longer revoked, and **the
numbers of the later statements will be given again,** perhaps to other importers.

## What's proved
`stet prove` shows that the rules in this section hold for every input. The proofs start once an
agreement and a product's bill have been loaded, and they end before the answer is sent or stored.
So it's only tested that what's judged is what was entered, that the right rows and JSON are
written, and that a token is taken for the right account and role. The proofs say that an answer is
right, and not that every request gets one.

### Parts
- A part that its current supplier hasn't declared counts as foreign in every stage above it, under
  any agreement. A stage's `undeclared` is exactly the value of those parts.
- An undeclared part is worth its estimate, or its current supplier's withdrawn cost if higher.
- A declared part is worth its declared cost. It's local exactly when the agreement lists its origin
  among the countries, or its code among the indirect parts. So with an empty list, only its origin
  counts.
- A code in `indirect_parts` changes no value or verdict unless it names a declared part of the
  bill. Listing more parts never costs a stage its status.
- Withdrawing a declaration never makes a stage qualify, as long as its cost is kept. Keeping it is
  only tested.

### Stages
- A stage is judged after all that goes into it, and the product is judged last. Putting the
  assemblies in that order changes none of their components or quantities.
- Local and foreign value add up exactly to the total, and a stage's total is what it costs,
  whatever the verdicts below it.
- A stage qualifies exactly when it's made in one of the agreement's countries, and its unrounded
  local share reaches the most specific threshold.
- A subassembly's foreign value becomes local only if it qualifies and the agreement rolls up.
  Without roll-up, a stage's local value is at most that of its local parts, plus the own value
  that's added in the agreement's countries.
- A stage that's made outside those countries carries up nothing local. One that's made inside them
  but misses its threshold carries up just its local value, or none if the agreement rolls down.

### Worksheets
- Each worksheet is worked out afresh, for the agreement and the product in its path.
- It shows each part, stage and line as it was judged, and a stage's lines and own value add up to
  its value. The origin is where the product is made, and is null unless it qualifies.
- A product that qualifies is shown its price rises, with the smallest first. Each would lose the
  status, and no smaller rise in that part would. A part is only left out if no cost up to the limit
  of 100,000,000 yen would lose it.
- A product that doesn't qualify is shown every single change of supplier after which it would, and
  no other. Only suppliers that have declared the part count, each at its declared origin and cost.

### Statements
- A statement is only issued for an allowed period, which is never over 366 days.
- It's only issued if its own product qualifies under its own agreement, as they were read in the
  transaction that saves it.
- Its evidence is that agreement's terms, and the worksheet's origin, parts and stages. Those show
  that the product was made in the stated country, which is one of the agreement's, and that its
  exact share reaches the threshold.
- A statement is never issued to a blank importer, or revoked for a blank reason.
- A check says `revoked` exactly when it finds a revocation. When it says `holds` or `lost`, it
  agrees with a fresh worksheet for the statement's own agreement and product. The `unknown`
  standing and the `changes` are only tested.
- The list works out `holds` and `lost` in the same way. Showing each beside the right statement is
  only tested.

### Access
- Only staff can call a route, other than `/healthz` and the three under `/declarations`.
- A supplier's declarations are looked up and changed under its own account, and the compiler checks
  that all SQL gets its tables from src/access.stet. That a supplier sees nothing else, such as an
  estimate or the name of a part that it isn't approved for, is only tested.

## What's checked at run time
- No assembly goes into itself. The route refuses a circle, and so does the database, at the commit
  of any line that's added or changed.
- A bill has each assembly after all that go into it. Its type tests that whenever one is made, so a
  wrong order would fail the request and give no verdict.
- A stored token can't have been replaced while its request was arriving. It's looked up again in
  each write's own transaction, and the compiler checks that no route skips that.
- Only the admin adds a staff account, or changes one that isn't the caller's own. Every write to
  the accounts carries that condition, from src/access.stet.
- The database refuses to update or delete a statement of origin or a revocation, to give a
  statement two revocations, or to give two statements one number.
- A release exits if it lacks the latest migration that added a term to agreements.
- An amount that overflowed would fail the request.

## What's only tested
`stet test --scripts` tries the rules below on chosen and generated cases. The tests of the service
are in src/tests, with a file for each subject, and the scripts in test/ call the built program.

### Worksheets
- The right rows are read, an order is found for the assemblies, no advice is repeated, and the JSON
  is right. Generated bills are sent over HTTP, and every field of their worksheets is compared with
  a plain model, under pairs of agreements with different countries, indirect parts and other terms.
- A withdrawal keeps its cost, until there's a new declaration or its supplier is dropped. Generated
  bills have their parts withdrawn over HTTP, and no stage's local share may rise.
- An agreement's indirect parts are stored and shown as they were sent, and a list of over 200 is
  refused.
- A worksheet that's read while its bill, declarations and agreement are changing is that of one
  moment, and misses no change that had been answered.
- Staff who act at the same time can't close a circle of assemblies between them.
- The largest amounts fit, and a bill at every size limit is answered. The one that's tried takes
  about 4 seconds, but a contrived one could reach a request's limit of 30.

### Statements
- A statement's evidence is stored, its `changes` are found, and the list is filtered and paged.
  Statements for generated bills are compared with a plain model after each change, under two
  agreements.
- A list obeys every filter or is refused, and isn't empty just because a code names nothing.
- A statement that's issued, checked or listed during changes is that of one moment, and misses no
  change that had been answered.
- Numbers have no gaps, even when requests are refused or twenty arrive together.
- A statement reads the same after what it names is changed or deleted, and after a restart.
- A page takes under 5 seconds with 2,000 statements over 200 products of 40 parts.
  slow/deep_lists.py, which is run by hand, tries the densest such products, and 24 lists at once.

### Access
- A supplier changes only its own declarations. No reply to it depends on a rival's declarations,
  withdrawals or approvals, on an estimate, on an agreement's indirect parts, or on who is the
  current supplier.
- Staff can get suppliers' tokens and their own, and are refused any other.
- A supplier's requests store no idempotency keys.

### Running it
- The example above gives the replies that it shows.
- Agreements, declarations and statements that an earlier release stored are still read, even with a
  blank importer or reason.
- An upgrade shuts out each release that lacks a term. slow/releases.py, which is run by hand, tries
  that with real earlier builds.
- The steps above restore a backup and leave no stored token working. A restart or an upgrade ends
  none.
