# Notes

## Rules that must always hold
### Verdicts
1. A part that its current supplier hasn't declared counts as foreign. None of its value is ever
   local, at any stage, under any agreement, even one that lists it in `indirect_parts`.
2. Withdrawing a declaration never makes any stage qualify that didn't before.
3. Local and foreign value add up exactly to the total, at every stage.
4. A stage qualifies only if its exact local share reaches the threshold. Nothing is rounded first.
5. A subassembly's foreign value becomes local only if it qualifies, and the agreement rolls up.
   Then all of it does, but for what's undeclared.
6. No assembly goes into itself, and each is judged after all that go into it.
7. A verdict under one agreement is never reused under another, or affected by another's terms.
8. The advice is true: the price rise shown loses the status and no smaller one does, and the
   supplier changes shown are exactly those, among the declarations, that gain it.
9. A worksheet, or a statement's evidence, is that of one moment. It never mixes rows from before
   and after a change.

### Statements of origin
10. A statement is only issued for a product that qualifies on exactly the evidence that it keeps.
11. No statement is issued to a blank importer, or revoked for a blank reason.
12. Statements are numbered 1, 2, 3 with no gaps or repeats.
13. An issued statement never changes or disappears, except that it can be revoked once. Every
    release reads it and its revocation as they were stored, even with a blank importer or reason.
14. A standing is never stale. It agrees with the worksheet of that moment under the statement's own
    agreement, in a list as in a check.
15. A list of statements never ignores a filter, and is never empty just because a code names
    nothing.

### Access
16. A supplier sees and changes only its own declarations.
17. Nobody but the admin can come by a token for a staff account other than their own.
18. A token that has been replaced does nothing more, even in a request that it had begun to send.
    Work that the server had already begun may finish, and counts as done before the replacement.

### Upgrades and restores
19. Once this release has started on a database, one that doesn't know all of an agreement's terms
    refuses to start on it.
20. After README.md's steps to restore, no token but `ADMIN_TOKEN` works until its account is given
    a new one. An ordinary restart or upgrade ends no token.

## Other rules
### What's entered
- Amounts are in yen, with up to 4 decimal places, and a threshold is a percentage with up to 2. A
  finer one is refused, and not rounded. A part costs more than 0, and at most 100,000,000.
- A name has 1 to 200 characters, and only an importer's can't be blank.
- A `PUT` replaces the whole thing. A supplier that's left out of a part's approved ones loses its
  declaration or withdrawn cost, and the others keep theirs. A part has at most 20 of them.
- A part or an assembly can't be deleted while it goes into an assembly. Deleting a part ends its
  declarations and withdrawn costs. Accounts are never deleted.
- One declaration serves every agreement.
- A code in `indirect_parts` is compared as written, so `Tape` isn't `tape`. It needn't name a part
  yet, and doesn't keep one from being deleted. Repeats count toward the limit of 200, and a null in
  place of the list is malformed.
- A write that repeats an `idempotency-key` within a day gets the first reply, and isn't done again,
  unless the first was refused. Declaring, withdrawing and asking for a token ignore that header,
  and are done every time.

### Worksheets
- `local_percent` is rounded down, just to be shown.
- A subassembly that's used in several places is judged and listed once.
- An indirect part's cost and `declared_origin` are shown as usual.
- A price rise is in the unit cost of one bought part, with all the others unchanged. It starts from
  what the part is worth today, and applies to every piece. An undeclared part stays undeclared.
  Under roll-down, a rise in a local part can lose the status too.
- A withdrawn cost is never offered as a change of supplier.
- A worksheet covers at most 100 assemblies, 500 parts, 5,000 lines and 1,000,000 pieces in all, and
  a larger product gets 422.
- A worksheet is sent whole or not at all. One that takes over 30 seconds gets 504.

### Statements of origin
- A statement names its agreement and product by code. So whatever is later entered under that code
  is what it's checked against, and nothing that it names is kept from being changed or deleted.
- Two statements may be alike but for their numbers.
- The zero-width U+200B to U+200D, U+2060 and U+FEFF count as white space in an importer or a
  reason.
- A statement whose period is over is still listed, and open to revocation.
- A filter of statements that's empty, as in `?standing=`, is malformed. A malformed `after` or
  `limit` also gets its 400 before an unknown code gets 422.
- Each page of statements is of one moment, but the next page may be of a later one.

### Accounts
- A supplier isn't shown any withdrawn cost, even its own.
- Staff have no route for declaring, but they do hand out suppliers' tokens.
- Replacing a staff member's token doesn't end the accounts that they added, or the suppliers'
  tokens that they were shown.
