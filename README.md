# Where the Card Originates

An HTTP service on Postgres that decides a memory card's country of origin, stage by stage. Staff
enter agreements, parts and assemblies, and suppliers declare their parts' origins and costs. A
worksheet judges the deepest assemblies first, and carries each verdict upward. It ends with the
price rises that would lose the status, or the single supplier changes that would gain it.
NOTES.md has the rules that must always hold, and those that the spec left to us.

## Running it
Build it with `stet build`. Then set `DATABASE_URL` to an empty Postgres database, and `ADMIN_TOKEN`
to a secret of 16 bytes or more, and run `tmp/main`. It listens on `HOST` and `PORT`
(127.0.0.1:8080), and `HOSTS` lists any other names that it answers to.

```sh
call() { curl -s -X "$2" "localhost:8080$3" -H "authorization: Bearer $1" --json "${4:-}"; }

call "$ADMIN_TOKEN" POST /accounts '{"name":"Kofu Silicon","role":"supplier"}'  # {"id":2}
kofu=$(call "$ADMIN_TOKEN" POST /accounts/2/token | cut -d'"' -f4)

call "$ADMIN_TOKEN" PUT /agreements/rcep \
  '{"name":"RCEP","countries":["JP","KR","CN"],"threshold":40,"rolls_up":true}'
call "$ADMIN_TOKEN" PUT /parts/die \
  '{"name":"NAND die","estimated_cost":20,"supplier":2,"approved_suppliers":[2]}'
call "$ADMIN_TOKEN" PUT /parts/controller \
  '{"name":"Controller","estimated_cost":50,"supplier":2,"approved_suppliers":[2]}'
call "$ADMIN_TOKEN" PUT /parts/shell '{"name":"Shell","estimated_cost":95,"approved_suppliers":[]}'
call "$kofu" PUT /declarations/die '{"origin":"JP","cost":20}'
call "$kofu" PUT /declarations/controller '{"origin":"TW","cost":50}'

call "$ADMIN_TOKEN" PUT /assemblies/package '{"name":"Flash package","made_in":"JP",
  "tariff_code":"854232","own_value":10,"parts":{"die":2,"controller":1}}'
call "$ADMIN_TOKEN" PUT /assemblies/card '{"name":"Memory card","made_in":"JP",
  "tariff_code":"852351","own_value":5,"parts":{"shell":1},"subassemblies":{"package":1}}'

call "$ADMIN_TOKEN" GET /agreements/rcep/worksheets/card
```
The package is 50% local, so it qualifies and counts as wholly local. That makes the card 52.5%
local, and its origin is JP. It would lose that if the controller cost 25.0001 yen more, or the
shell 62.5001 more.

An undeclared part, such as the shell, stays foreign in every stage above it, even under roll-up.
Each stage's `undeclared` is the value of all such parts in one piece of it, at any depth. Without
the controller's declaration, the package would carry up only 50 as local, and the card would fail
at 27.5%.

An undeclared part is worth its estimate. But a withdrawal keeps the cost that was withdrawn, and
while that supplier is the current one, the part is worth the higher of the two. That lasts until
the supplier declares again, or is left out of the part's approved ones. **A part that was never
declared has only its estimate, and one that's too low can make a product qualify.** The same goes
for one that was withdrawn before this service kept such costs.

If an agreement has `"rolls_down":true`, a stage that's below its threshold carries all of its value
up as foreign. Its own `value` and `local_percent` are unchanged. The term is false if it's left
out, and is independent of `rolls_up`.

Country codes are compared as written. So "EU" doesn't cover "DE", and staff must list each member.

| Route | Who | What |
|-|-|-|
| `GET`, `POST /accounts` | Staff | An account's `role` is `staff` or `supplier` |
| `POST /accounts/:id/token` | Staff | A new token, which ends the last one. For the admin, change `ADMIN_TOKEN` instead |
| `GET`, `PUT`, `DELETE /agreements/:code` | Staff | It may also have `"tariff_thresholds":{"8542":50}` and `"rolls_down":true` |
| `GET`, `PUT`, `DELETE /parts/:code` | Staff | `GET` shows each approved supplier's declaration and `withdrawn_cost` |
| `GET`, `PUT`, `DELETE /assemblies/:code` | Staff | `own_value` is labor, overhead and profit |
| `GET /agreements`, `/parts`, `/assemblies` | Staff | Their codes and names |
| `GET /agreements/:code/worksheets/:assembly` | Staff | `qualifies`, `origin`, `parts`, `stages`, `price_rises` and `supplier_changes` |
| `GET /declarations` | A supplier | The parts that it's approved for |
| `PUT`, `DELETE /declarations/:part` | A supplier | Declares a part, or withdraws that |

A list has up to 100 `items`. Pass its `next` as `?after=` for the rest.

## What's proved
These hold for every bill and agreement once they've been read from the database, and for every
worksheet that's returned. They don't say that one is returned.
- A part that its current supplier hasn't declared counts as foreign in every stage above it, under
  any agreement. A stage's `undeclared` is exactly the value of those parts.
- An undeclared part is worth its estimate, or its current supplier's withdrawn cost if higher.
- Local and foreign value add up exactly to the total, and a stage's total is what it costs,
  whatever the verdicts below it.
- A stage is judged after all that goes into it. It qualifies exactly when it's made in one of the
  agreement's countries, and its unrounded local share reaches the most specific threshold.
- A subassembly's foreign value becomes local only if it qualifies and the agreement rolls up.
  Without roll-up, no stage has more local value than was declared or added in those countries.
- A stage that's below its threshold carries up nothing local if the agreement rolls down, and
  otherwise just its own local value.
- Withdrawing declarations never makes a stage qualify, given that their costs are kept. That the
  route keeps them is only tested.
- Putting the assemblies in order leaves the product last, and changes none of their lines.
- A worksheet shows each part, stage and line as it was judged, and a stage's lines and own value
  add up to its value. The origin is where the product is made, and is null unless it qualifies.
- A product that qualifies is shown its price rises, with the smallest first. Each would lose the
  status, and no smaller rise in that part would. A part is only left out if no higher cost that
  can be declared would lose it.
- A product that doesn't qualify is shown exactly the changes, among the declarations, after which
  it would. Each has its supplier's declared origin and cost.

These are about the server.
- Each worksheet is worked out afresh, from what that request read for the agreement and the product
  in its path. A bill is only read in a snapshot that has read an agreement.
- Every route is for staff, but for the three under `/declarations` and `/healthz`.
- A supplier's sources are asked for in its own name. The compiler checks that statements take their
  tables from src/access.stet, where only those and the parts' names can be had without being staff.

No proof covers which rows a statement reads or writes, how they're gathered into parts and
assemblies, who a token belongs to, or the JSON that's sent.

## What's checked at run time
- That no assembly goes into itself. The route refuses a circle, and so does the database, at the
  commit of any line that's added or changed.
- That a bill has each assembly after all that go into it. Its type tests that whenever one is made,
  so a wrong order would fail the request and give no verdict.
- That a stored token hasn't been replaced while its request was arriving. It's looked up again in
  each write's own transaction, and the compiler checks that no route skips that.
- That no amount overflows. One that did would fail the request too.

## What's only tested
- Reading the right rows, finding an order for the assemblies, repeating no advice, and writing the
  JSON. Generated bills are sent over HTTP, and every field of their worksheets is compared with a
  plain model, under pairs of agreements with different countries and terms.
- That a withdrawal keeps its cost, until there's a new declaration or its supplier is dropped.
  Generated bills have their parts withdrawn over HTTP, and no stage's local share may rise.
- That agreements and sources which an earlier release stored are still read.
- That a worksheet which is read while its bill, declarations and agreement are changing is that of
  one moment, and misses no change that had been answered.
- That a supplier changes only its own declarations, and that no reply to it depends on a rival's
  declarations, withdrawals or approvals, on an estimate, or on who is the current supplier.
- That staff who act at the same time can't close a circle between them.
- That a supplier's requests store no idempotency keys.
- That the largest amounts fit, and that a bill at every size limit is answered. The one that's
  tried takes about 4 seconds, but a contrived one could reach a request's limit of 30.
