# Reviews

## 2027-01-09, at 8e1b421
No bug found.

### What was tried
All of it was over HTTP, on the built program and Postgres.
- 400 random bills, each under two agreements, against a model written for this review. They had
  ties, withdrawals, roll-up, roll-down, indirect parts, and the least and greatest costs. Every
  verdict, local value, price rise and supplier change agreed, and so did each statement's issue
  and first check.
- Odd input: unknown and repeated fields, nulls, exponents, NUL, 200 and 201 emoji, codes such as
  `NULL`, the years 0000 and 9999, and bad filters and cursors.
- A stranger and a supplier on staff's routes, a replaced token, a changed `ADMIN_TOKEN`, and an
  `idempotency-key` that's repeated, reused, or sent by 30 callers at once.
- 200 statements issued at once, and others while suppliers declare. 1,500 more went through two
  copies, one of which was killed three times. None was lost or doubled, and no number was skipped.
- An upgrade from the release before indirect parts. Its statement and worksheet read the same.
- A bill at the limits on assemblies, parts and lines (5 s), a chain of 1,500 assemblies (422), and
  `?standing=lost` over 5,000 products (3 s).

### For the owner to decide
These could hurt a user, though none breaks a written rule. All but 4 are named in README.md or
NOTES.md. Each starts from README.md's example.
1. **A statement can rest on an estimate that's known to be too low.** Make Kofu the shell's
   supplier, and have it declare TW at 200. The card fails at 34.42%. Then PUT the shell with no
   `supplier`, and Kofu still approved. It's back at its estimate of 95, the card qualifies at 52.5%,
   and a statement is issued with no warning. With an estimate of 0.0001 it's at 99.99%. Should a
   statement be refused, or flagged, while a part is undeclared?
2. **A supplier can erase its withdrawn cost.** With the shell declared TW at 200, Kofu withdraws,
   and the card still fails. Kofu then declares 1 and withdraws again. The shell is worth 95, the card
   qualifies, and a `lost` statement `holds` again. No declaration of the shell stands, and its GET
   has no trace of the 200. Should the highest withdrawn cost be kept?
3. **Staff can act in each other's names, and outlast their own tokens.** Aki asks for Ben's token,
   and then Aki's own is replaced. Aki still issues a statement, whose `issued_by` is Ben for good.
   Should only the admin hand out staff's tokens?
4. **An older release runs on the upgraded database, and ignores the newer terms.** After the
   ticket's case 2, issue a statement, and start the build of e25afd0 on the same database. It has
   the card failing at 23.91%, and the statement `lost` with no changes, while today's build says
   58.69% and `holds`. That would happen in a rollback, or while copies are upgraded one at a time.
5. **A statement `holds` for another product that takes its code.** Issue one, delete its product,
   and enter one that qualifies under the same code, with other parts and the tariff code 640411.
   The check lists those changes, but the list just says `holds`.
6. **An empty `?standing=lost` doesn't mean that all is well.** Change a stated product to 1,000,000
   shells, so that it's wholly foreign and too large. Its statement is only under `unknown`.
7. **A slip in an agreement gives no warning.** `"indirect_parts":["Tape"]` is accepted, and leaves
   the ticket's card failing at 23.91%. So does withdrawing a listed tape, which is NOTES.md's open
   question. The countries `EU` and `ZZ` are accepted too.
8. **The largest worksheets time out in a crowd.** Of 24 at once on four cores, 13 got 504. Eight at
   once were all answered, in 12 s.
