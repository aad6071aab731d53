# Reviews

## 2027-01-09, at 8e1b421
No bug found.

### What was tried
All of it was over HTTP, on the built program and Postgres.
- 400 random bills, each under two agreements, against a model written for this review. They had
  ties, withdrawals, roll-up, roll-down, indirect parts, and the least and greatest costs. Every
  verdict, local value, price rise and supplier change agreed, and so did each statement's issue
  and first check.
- Odd input: unknown and repeated fields, nulls, exponents, NUL, 200 and 201 emoji, codes such as
  `NULL`, the years 0000 and 9999, and bad filters and cursors.
- A stranger and a supplier on staff's routes, a replaced token, a changed `ADMIN_TOKEN`, and an
  `idempotency-key` that's repeated, reused, or sent by 30 callers at once.
- 200 statements issued at once, and others while suppliers declare. 1,500 more went through two
  copies, one of which was killed three times. None was lost or doubled, and no number was skipped.
- An upgrade from the release before indirect parts. Its statement and worksheet read the same.
- A bill at the limits on assemblies, parts and lines (5 s), a chain of 1,500 assemblies (422), and
  `?standing=lost` over 5,000 products (3 s).

### For the owner to decide
These could hurt a user, though none breaks a written rule. All but 4 are named in README.md or
NOTES.md. Each starts from README.md's example.
1. **A statement can rest on an estimate that's known to be too low.** Make Kofu the shell's
   supplier, and have it declare TW at 200. The card fails at 34.42%. Then PUT the shell with no
   `supplier`, and Kofu still approved. It's back at its estimate of 95, the card qualifies at 52.5%,
   and a statement is issued with no warning. With an estimate of 0.0001 it's at 99.99%. Should a
   statement be refused, or flagged, while a part is undeclared?
2. **A supplier can erase its withdrawn cost.** With the shell declared TW at 200, Kofu withdraws,
   and the card still fails. Kofu then declares 1 and withdraws again. The shell is worth 95, the card
   qualifies, and a `lost` statement `holds` again. No declaration of the shell stands, and its GET
   has no trace of the 200. Should the highest withdrawn cost be kept?
3. **Staff can act in each other's names, and outlast their own tokens.** Aki asks for Ben's token,
   and then Aki's own is replaced. Aki still issues a statement, whose `issued_by` is Ben for good.
   Should only the admin hand out staff's tokens?
4. **An older release runs on the upgraded database, and ignores the newer terms.** After the
   ticket's case 2, issue a statement, and start the build of e25afd0 on the same database. It has
   the card failing at 23.91%, and the statement `lost` with no changes, while today's build says
   58.69% and `holds`. That would happen in a rollback, or while copies are upgraded one at a time.
5. **A statement `holds` for another product that takes its code.** Issue one, delete its product,
   and enter one that qualifies under the same code, with other parts and the tariff code 640411.
   The check lists those changes, but the list just says `holds`.
6. **An empty `?standing=lost` doesn't mean that all is well.** Change a stated product to 1,000,000
   shells, so that it's wholly foreign and too large. Its statement is only under `unknown`.
7. **A slip in an agreement gives no warning.** `"indirect_parts":["Tape"]` is accepted, and leaves
   the ticket's card failing at 23.91%. So does withdrawing a listed tape, which is NOTES.md's open
   question. The countries `EU` and `ZZ` are accepted too.
8. **The largest worksheets time out in a crowd.** Of 24 at once on four cores, 13 got 504. Eight at
   once were all answered, in 12 s.

## 2027-01-09, at df6a601
No bug found. This review looked where the one above didn't, and that one's eight questions are
still open.

### What was tried
All of it was on the built program and Postgres.
- Statements through 2,000 random edits, withdrawals, deletions and revocations, against a model
  written for this review. All 6,157 checks agreed, with their `changes`, and so did the filtered
  lists. The codes differed only in case or punctuation, some were both a part's and an assembly's,
  and most columns sorted as English and not by bytes. No page skipped or repeated an item.
- A database whose connections were cut about 1,300 times, 63 of them just after a commit. 500
  statements that were retried with an `idempotency-key` were each issued once, and no number was
  skipped. Reads gave the right answer or 503, and never a false `unknown`.
- An upgrade from the first release (e4fe5c6), with three copies starting at once. A dump and a
  restore. An `update`, a `delete` and a `truncate` of statements in psql, which were all refused.
- A catalog entered by up to 128 callers at once, and staff at work while a supplier floods the
  service from 200 connections. None of staff's requests failed.
- A statement of 2.2 MB, with the longest codes and names, issued and checked by 64 callers at once.
- One `idempotency-key` across accounts, tokens and paths. Odd paths, methods, dates and spellings of
  numbers, a body in Shift JIS, and README.md's commands as they're written.

### For the owner to decide
These could hurt a user. 9 to 12 start from README.md's example, with a statement issued.
9. **A fall in a local price can lose the status, and the worksheet doesn't warn of it.** Its advice
   names only the controller and the shell, since the spec asks for rises. But when Kofu declares
   the die at 11.6666 in place of 20, the card fails at 20.90%. Should falls be shown too?
10. **A declaration has no date, and outlasts the part that it was made for.** PUT `die` with the
    name `NAND die, 1 Tb, other fab`. The first statement `holds` with no changes. A new one, even for
    2099, shows that part as JP, on what Kofu declared for the old one. Should declarations
    expire, or end when staff replace a part?
11. **A filter that names nothing looks like good news.** With the card's statements lost,
    `?standing=lost&agreement=RCEP` is empty, since the code is `rcep`. So is
    `?standing=lost&product=package`, though the package is why they're lost.
12. **Restoring a backup reuses statement numbers, and revives tokens.** Take a dump, issue number 2
    to one importer, replace Kofu's token, and restore. Number 2 then goes to another importer, and
    the old token works again. README.md says nothing about what to do after a restore.
13. **`/healthz` says `ok` while the database is unreachable,** and checks and lists get 503. A load
    balancer would keep sending callers to a copy that's cut off.
14. **A write that was refused is run again under the same `idempotency-key`.** A statement got 409,
    the supplier lowered its cost, and the same request and key got 201. That's usual, but NOTES.md
    says that a repeat gets the first reply, with no such exception.
15. **A list by standing is sometimes six times slower.** With 40,000 statements over 5,000 products,
    and the last 10,000 lost, `?standing=lost` takes 3 s. After a restart, the sixth to the ninth
    such requests took 18 to 20 s each, and then it was 3 s again. None failed, even with 70,000.
16. **A contrived bill comes near the 30 s, as README.md warns.** It has 443 parts, and 47 assemblies
    that each use the same 50, with values that make their verdicts flip back and forth as a price
    rises. Its worksheet took 21 s. Eight at once all got 504, and meanwhile a list by standing took
    25 s in place of 2.4. Small worksheets were still answered in about a second at worst.
