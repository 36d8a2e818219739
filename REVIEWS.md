# Reviews

## 2027-01-09, at 7e9612a
I found two bugs, both at large sizes. I saw no lost data, panic, wrong sum or way round a role.

**Tried,** on the built server: malformed, repeated and odd fields; dates, cursors and revisions at their
edges; strangers and disabled accounts; repeats under an `Idempotency-Key`; racing hand-overs and racing
rivals; restarts after a kill; handing over and amending cases that four older builds saved; 1,100
accounts; cases of 5,000 lines, alone and after hundreds of others; and the gaps that are listed below.

### Bugs
**1. Once much of a category has been dropped, a national case for one more product takes minutes to
estimate, and may be impossible to approve.**
- Input: 400 products in one category, with no needs or refills. Each sends 0.04 to each of 20 others,
  picked at random. Every store lists them all, at 1,000 units a year. Cases of up to 5,000 lines, each for
  a group of stores, drop the same 200 or 300 products everywhere, and are approved. A new case drops one
  of the remaining products from every store. Read its estimate. Then take the earlier cases through
  removal, and send the new case's three approvals.
- Right answer: an estimate within seconds, and an approved case, since it has no gap or conflict by then.
  The earlier cases' own estimates take 0.7 s for 5,000 lines. README.md says that an approval usually takes
  up to 0.3 s, and warns only of stores that would keep nothing for a need or a device.
- What it did:

  | Stores | Dropped earlier | Estimate, while those are approved | Approvals, once those are removed |
  |-|-|-|-|
  | 2,000 | 200 | 45 s | 2.3, 2.2 and 4.7 s |
  | 5,000 | 200 | 114 s | 5.8, 5.8 and 12 s |
  | 5,000 | 300 | 504 after 120 s | 9.4 and 9.4 s, and then 422 `over_cpu` after 15 s |

  Other writes wait for each approval. Removal is final, so waiting for cases to finish doesn't help the
  approvals. With 1,000 stores, 200 products, 10 alternatives each and 50 dropped, all of it takes 0.1 s or less.

**2. A small case can't be approved if it has very many large rivals.** This is within the limits, but unlikely.
- Input: 110 cases in review each drop one product from 5,000 stores, with 64-byte store and product ids,
  and each has its category's approval. Each of those products has a partner in one store, and the two send
  0.5 to each other. Another case drops the 110 partners from that store, and its three managers approve it.
- Right answer: it's approved, and its rivals lose their approvals. NOTES.md says that the first to win
  all of its approvals goes ahead.
- What it did: the last approval, of `{}`, got 413 `too_large`. With 8-byte ids, 200 such rivals work.

### For the owner to decide
Each of these follows README.md or NOTES.md, and I saw each happen. The likeliest to hurt come first.
1. **A product that's listed but never sold counts as a survivor.** A store has two products for an
   essential need, and one has 0 yearly units and no stock. The other is approved and removed with no finding.
   The same goes for a device's two refills. A listing can't be deleted, so only a case gets rid of a dead one.
2. **An old sale date hides a refill gap.** A printer's `last_sold` is 400 days ago. Later figures give it 500
   yearly units and leave the date out. Its only ink is approved and removed with no finding. Loading an
   older date also replaces today's, and the gap vanishes from an open case.
3. **Approvals stand when an estimate gets much worse.** `green` sends 0.9 to `mint`, which sends nothing back.
   Two managers approve dropping `green`, at 100 lost units of 1,000. Dropping `mint` is then approved, so all
   1,000 would be lost. The third manager's approval still completes the case.
4. **Estimates mislead around another case's removal.** Both products sell 1,000 units, and an approved case
   sends 600 from `green` to `mint`. A case to drop `mint` shows 1,600 lost, but just 1,000 from `green`'s removal
   until the steward loads new figures. With those loaded and that case approved, the two estimates lose
   1,000 and 1,600 of the original 2,000, since the finished case counts its 600 again.
5. **A planner can carry out their own proposal.** They hand it over, become a supply manager, accept a refill
   gap that opened after approval, and remove the product. NOTES.md asks about this already.
6. **An author can be among a case's approvers.** A category manager approves it, becomes a planner, is handed
   it and sets 0 days. It's approved with their approval standing. NOTES.md asks about this too.
7. **`accept_refill_gaps` accepts gaps that the manager hasn't seen.** An approval is refused over a printer's
   ink. The ink then becomes a copier's only refill too, and the retry accepts both. Nobody is asked again.
8. **An approved case doesn't show that it counts on another's refill.** A drops one ink and is approved. B drops
   the only other, whose shoppers would switch to the first. Neither now shows a conflict, and B is approved once
   its managers accept the gap, though rule 4 reads as if it should wait. A's next step gets `refill_needed`.

### What README.md calls proved
One sentence said too much: that new days clear supply's approval. In a copy where `amend` passed `false` for
`has_new_days` to `after_amendment`, all 149 claims were still proved. The program gets this right, and tests
cover it. README.md now says which part is proved.

## 2027-01-09, second review, at 0f963bc
I looked where the first didn't, and found one more bug, again at a large size. I saw no wrong sum or way
round a role. The code hasn't changed, so the two bugs above are still open.

**Tried,** on the built server, except that the days passed in a scene that isn't committed:
- Days passing during a sell-down and over a refill's last day, with the clock set back and power failures.
- 24,000 random writes from eight callers at once, with restarts. None got a 500 or left an essential need
  unmet. The 1,400 estimates matched their pages, and a model in exact fractions to within a few units a line.
- Passwords, sessions, odd names and a second admin; ties between shares, before and after a restart.
- Data that's damaged, full, replaced in use, reached by a link or opened twice. Nothing was lost, but for a log
  that I cut short after a kill. The server then starts without the missing writes, and only its log says so.
- 6 million listings with 2,500 national cases; one case that drops most of a category (2 s to estimate);
  twelve such estimates beside other writes; 200,000 gaps with 64-byte ids; and the largest sums of money.

### Bugs
**1. Where stores have local suppliers, a national case with no findings is slow to approve, and may be impossible.**
- Input: 200 suppliers have 10 products each, `local000-0` to `local199-9`. Those and `national` all meet the
  same essential needs. Each store lists `national`, the 10 products of one supplier picked at random, and 2,000
  products that meet no need. There are no shares, refills or other open cases. A case drops `national` from every
  store, with its lines in order of store id. Send its three approvals.
- Right answer: it's approved, since every store keeps 10 products for each need. README.md says that an approval
  usually takes up to 0.3 s, and warns of seconds or a refusal only if stores would keep *none*.
- What it did:

  | Stores | Needs | The three approvals |
  |-|-|-|
  | 2,000 | 1 | 0.8, 0.8 and 1.2 s |
  | 5,000 | 1 | 2.0, 2.0 and 3.1 s |
  | 5,000 | 3 | 5.9, 5.9 and 9.0 s |
  | 5,000 | 6 | 12 and 12 s, and then 422 `over_cpu` after 15 s, on a retry too |

  Other writes wait, and so do logins. Once a login waited 10 s, and the approval ahead of it then got 503.
  The last row's case is approved in 1.0, 1.0 and 1.5 s if its lines are given in order of supplier.
  Six needs for one product is unusual, so the waits are likelier than the refusal.

Not counted as a bug, since no retailer has such figures: an estimate panics, and gets 500, past about 9.2 × 10^16
in sales. That took 184 approved cases, each sending 1,000,000 units in each of 5,000 stores to a product priced 100,000.

### For the owner to decide
I saw each of these happen. The likeliest to hurt come first.
1. **An admin can never be shut out.** A restart with another `ADMIN_NAME` adds a second admin, but disabling the
   first gets 403 `outranked`, whichever of them asks. A restart with a new `ADMIN_PASSWORD` leaves
   the old password working, and the new one gets 401. So an admin who has left can still add and disable people.
   README.md says that the admin is trusted, and doesn't mention this.
2. **Rounding favours the same product in every store, so national totals for slow sellers are far out.** A product
   sells 2 units in each of 1,000 stores, and sends 0.15 to each of five others. The shares give each 300 units,
   with 500 lost. The estimate gives the first 1,000 and the others nothing, with 1,000 lost. At 12 units and 0.2
   each, the five get 3,000, 3,000, 2,000, 2,000 and 2,000. At 1 unit and a single share of 0.6, nothing is lost.
   This follows NOTES.md, and the units do add up.
3. **Leftover stock grows during a sell-down, unless the steward keeps loading figures.** With 100 in stock, 730
   units a year and 10 days, it's 80 at the start and 100 on the last day, as if nothing had sold. Removal then
   writes off all 100, and the estimate shows no leftover cost.
4. **A store's new regional manager has no say in its open cases.** A store moves from north to south before anyone
   has approved its case. South's manager gets 403 for approving, rejecting or taking the line out. North's
   approves it, and the product is removed.
5. **Figures for a removed product are taken with no warning.** Loading 900 yearly units and 50 in stock gets 204, and
   the listing stays `removed`. Its finished case then shows 900 units lost. The store can't bring it back under
   that id, so it never counts for an essential need again.
