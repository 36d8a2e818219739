# Notes

## Open questions about the spec
1. **What does a shopper do when their alternative is leaving too?** They follow that product's
   shares in turn, never back to a product that they've tried, and give up after three alternatives.
   The number three is our guess.
2. **What happens to two proposals that each rely on the other's product?** Both are flagged, and
   the first to win all of its approvals goes ahead. The other loses the approvals that it had, and
   can't be approved until the first is finished or withdrawn. To drop both products at once,
   propose them in one case.
3. **Does a refill that's still needed stop a case?** The spec only says that it's found. A manager
   can approve such a case, but has to say that they accept it.

## Rules that must always hold
1. No approval leaves a store without a product for an essential need, counting all the removals
   that are already approved.
2. Demand never transfers to a product that is also leaving.
3. Transferred and lost units add up exactly to the original demand.
4. A case is never approved while an approved, unfinished case and it each rely on the other's
   product staying.
5. A case is approved only when its category, supply and regional managers have all approved it, and
   nobody approves their own proposal.
6. An approved case goes through stopping orders, selling down and removal, in that order, and a
   closed case never changes.
