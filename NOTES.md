# Notes

## Rules that must always hold
1. No approval leaves a store without a live product for an essential need that the case's products
   meet, counting all the removals that are already approved.
2. Demand never transfers to a product that is also leaving.
3. Transferred and lost units add up exactly to the original demand, in each case and over all the
   approved ones.
4. A case is never approved while an approved, unfinished case and it each rely on the other's
   product staying.
5. A case is approved, and a product leaves a store, only if supply, the product's category and the store's
   region each approved the case while that line was in it, and the line has been in it ever since. Nobody
   signs off their own proposal: they can't approve it or accept its refill gaps, and no case is handed to
   someone whose approval stands on it.
6. An approved case goes through stopping orders, selling down and removal, in that order, and a closed
   case never changes. No amendment or hand-over changes how far a case has got. A hand-over never changes
   what it drops, and no amendment adds anything to it once it's past review.
7. No case is approved, or takes a step toward removal, while it has a refill gap that none of its
   managers has accepted.
8. A case's author changes only by a hand-over that its author or an admin asked for, and the history
   shows each one.
9. Saving a product never changes a refill link or period that the request didn't mention.
10. A disabled admin can do nothing, and no admin can disable a later one.

## Other rules
Estimates
- Demand is in whole units a year. At each try, a product's shoppers are divided by largest remainder.
  In a tie, the spare unit goes to those who give up, or else to the share that was given first.
- A shopper whose alternative is leaving too follows that product's shares in turn, never back to a
  product that they've tried, and gives up after three alternatives.
- A share for a product that the store has never listed is lost. Shares are the same in every store.
- A product that another case has only proposed still gains demand, and shows under `relies_on`.
- While a case is in review, a line's demand includes what approved, unfinished cases send to its
  product. Those shoppers are followed as if it had been their first choice. Once it's approved, they
  count only in the case that they came from. After that one's removal, the steward's figures are taken
  to include them.
- Stock is taken to sell at the listing's own yearly rate, and the days that are left count down from the
  start of selling down. `stock` includes what's on order.
- Estimates and findings always use today's data. A rejected or withdrawn case has neither.

Findings
- A case relies on another if its shoppers might try that one's product, however small the share. Two
  cases in review also conflict if together they have all of a store's live products for an essential
  need, or all of its live refills for a recently sold device, and each has at least one of those. The
  link then names the `need` or the `device`.
- A ring of three or more proposals isn't a conflict from the start. Each shows only under `relies_on`,
  and the last may be held up once the others are approved. Three that share an essential need or a
  device's refills aren't linked until one is approved.
- Two approved cases can come to rely on each other, by new shares or a third case's approval. They
  show a conflict, and both may go on.
- Nothing relies on a finished case, so it has no conflicts.
- A refill is still needed if the store sold its device within the device's `refill_days` (365 unless
  given), and no live refill for that device would stay in the store. Dates are in UTC.
- A listed device with no `last_sold` counts as sold today if it has any yearly units, even after its
  own removal, and as never sold if it has none. A date, once given, decides alone.
- A `refill_for` that names the product itself is refused with `own_refill`. A product that was already
  saved so shows that link until it's replaced.
- Dropping a listing that isn't live is checked like any other. But a case that drops no live one for a need
  or a device keeps its approvals when another case takes the last. Its next approval or step meets the gap.

Cases
- A product in a store is in one open case at a time.
- One manager gives all of their reviews of a case at once, and any of its managers can reject it.
- An approval of any revision but the case's own gets `stale_revision`, straight after `wrong_stage`.
- Every approval, and not just the last, is refused while the case has an essential gap.
- Of two rivals, the first to win all of its approvals goes ahead, and the other waits until it's finished
  or withdrawn. To drop both products at once, propose them in one case. But if two cases only count on each
  other's refill, the second needn't wait, since its managers can accept the gap.
- Nobody acts on a case as two kinds of manager, even if their approval was cleared or dropped, and its
  present author doesn't act on it as any. Its author or an admin can still withdraw it or hand it over. An
  approval stands if its manager changes job or leaves.
- Each step after approval is refused if catalog changes have since opened an essential gap.
- A step gets `refill_needed` for any gap that the case hasn't accepted, even one that another case's approval
  opened. That comes after `wrong_stage` and `essential_need`, and before `stock_left`. A step that's refused
  accepts nothing. If it accepts a new gap, the history has `accepted_refill_gaps` just before it.
- A case has accepted the gaps that it had at its last approval, and those accepted at a step since.
  A gap is its store, refill and device, so it isn't new if its date moves, or if it closes and opens
  again. A case that was approved before acceptances were stored has accepted none.
- A case can be withdrawn until its removal, which puts its products back on sale.
- Removal is refused while stock is left, unless that's written off, which sets it to 0. It needn't
  wait for the sell-down days to end.

Amendments
- `take_out` only matches the lines that the case had before the amendment. Added lines go at the end, and
  the others keep their order.
- A manager may only amend a case that they may review, and a line is theirs by the category or region that it
  has in the case. Anyone who asks for more than they may gets `not_allowed`. A manager who is its author, or
  has acted on it as another kind of manager, gets `two_roles`, whatever they ask for.
- An empty `add`, or the `sell_down_days` that the case already has, asks for nothing, so it oversteps nothing.
- Gaps and conflicts never block an amendment.
- An amendment that would leave no review to give clears supply's approval. A review that was dropped comes
  back unapproved.
- After an amendment in review, the reviews are listed as for a new case: supply's, then in the lines' order.
- If a case is past review when its lines from an older build get their category and region, those only decide
  who may take them out. The approvals that it won still let it go on.
- The refusals come in this order: who, `wrong_stage`, `not_in_case`, `repeated_line`, `not_listed` or
  `in_another_case` for the first line that has either, `no_lines` or `too_many_lines`, and `no_change`.
  Adding a line that the same amendment takes out is `repeated_line`. No field may be null.
- A case starts at revision 1, and each amendment adds 1. Every revision can be read, even once the case
  is closed.
- A page of line estimates starts at a position in the case's present lines. So start again if the
  revision has changed between pages.

Hand-overs
- An author may hand a case over whatever their job is now. An approval that was cleared or dropped doesn't
  bar a planner from getting it. The refusals come in this order: `not_author`, `wrong_stage`, `not_a_planner`,
  `no_change` and `has_approved`.
- The new author may amend it, withdraw it and hand it over, even if they once acted on it as a manager.
- Only a `handed_over` entry in the history has `to`.
- A case is the own proposal of its present author, of whoever proposed it, and of anyone who has amended it
  as its author. They get `two_roles` for approving it, and for a step that would accept a new refill gap, where
  `refill_needed` would come. In all else, an earlier author is like anyone who has their job, so one who only
  held it and passed it on may approve it.

Data and people
- Figures that leave out `last_sold` keep the earlier date, an older date replaces it, and a date later than
  tomorrow is refused.
- A new product has no devices and 365 `refill_days`, unless the request gives them. An empty `refill_for`
  clears it. Neither may be null.
- An admin gets `outranked` for disabling a later admin or themselves. Admins that older builds added are
  equals, so only a newer one can disable them. The `role` in a login's reply is 0 for anyone but an admin, and
  is higher for each new admin.
- A forgotten password takes a new account.
- Limits: 5,000 lines in a case, entries in `add` or `take_out`, or listings in a request; 20
  alternatives, needs or devices for a product; 1,000,000 units of demand or stock; prices up to
  100,000.00; 3,650 days; 500 areas; 2,000 bytes in a comment; four decimal places in a share.
