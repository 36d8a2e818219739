# Dropping products from stores

This is an HTTP service for a retailer that wants to stop selling some products in some of its stores. A
planner proposes what to drop. The service estimates the sales that would be lost, the extra demand for the
products that stay, and the stock that would be left over. It also finds what stands in the way, such as a
store that would have no infant formula. Managers then approve the proposal and carry it out.

## How it works

Each person has one **job**. A *steward* loads the **catalog**, which has the stores, the products, the
shoppers' needs that those meet, and the **shares** of each product's shoppers who would switch to each
alternative. A **listing** is one product in one store, with its yearly sales and its stock.

A *planner* proposes a **case**, and is its author. Each of the case's **lines** names one product to drop
from one store. Anyone who's signed in can read the case's **estimate** and its **findings**, which show three
kinds of trouble:
- An **essential gap** is a need that's marked essential, and that a store would have no product for.
- A **refill gap** is a recently sold device, such as a printer, that a store would have no refill for.
- A **conflict** is a pair of cases that each count on the other's products staying.

A case needs a **review** from a *supply manager*, from a *category manager* for each of its products'
categories, and from a *regional manager* for each of its stores' regions. They review it in any order. Once
they have all approved it, a supply manager takes three **steps**: stopping orders, selling down the stock, and
removing the products.

An open case can be amended, which gives it a new **revision**, or handed over to another planner. Neither
has to start its whole review again. An *admin* makes the accounts and gives out the jobs. NOTES.md has the
finer rules.

## Trying it

Build the server, and start it with its first admin:

```sh
stet build
ADMIN_NAME=admin ADMIN_PASSWORD='a long password' tmp/main
```

While that runs, paste this into another shell. It needs a server that has no data yet, and curl 7.82 or
later. It takes one case from its proposal to its removal, and the last reply has `"stage":"removed"`.

```sh
field() { sed "s/.*\"$1\":\"\([^\"]*\)\".*/\1/"; }
log_in() { curl -s 127.0.0.1:8080/login -d "name=$1&password=a+long+password" | field token; }
call() { curl -s -X "$2" "127.0.0.1:8080$3" -H "Authorization: Bearer $1" ${4:+--json "$4"}; echo; }
hire() { call $admin POST /people '{"name":"'$1'","password":"a long password","job":'$2'}' >&2; log_in $1; }

# The admin gives five people their jobs.
admin=$(log_in admin)
sam=$(hire sam '{"role":"steward"}')
pat=$(hire pat '{"role":"planner"}')
cat=$(hire cat '{"role":"category_manager","areas":["drinks"]}')
sue=$(hire sue '{"role":"supply_manager"}')
ned=$(hire ned '{"role":"regional_manager","areas":["north"]}')

# Leeds sells two teas, and 60% of green's shoppers would switch to mint.
call $sam PUT /stores/leeds '{"name":"Leeds","region":"north"}'
call $sam PUT /needs/tea '{"name":"Tea","is_essential":true}'
call $sam PUT /products/green '{"name":"Green","category":"drinks","price":3,"cost":1.5,"needs":["tea"]}'
call $sam PUT /products/mint '{"name":"Mint","category":"drinks","price":2.5,"cost":1,"needs":["tea"]}'
call $sam PUT /products/green/shares '{"shares":{"mint":0.6}}'
call $sam POST /stores/leeds/listings \
  '{"listings":{"green":{"yearly_units":730,"stock":100},"mint":{"yearly_units":900,"stock":50}}}'

# Pat proposes to drop green, looks at what that would do, and amends the case.
id=$(call $pat POST /cases \
  '{"title":"Drop green","sell_down_days":30,"lines":[{"store":"leeds","product":"green"}]}' | field id)
call $pat GET /cases/$id/estimate   # 438 units go to mint, 292 are lost, and 40 are left over.
call $pat GET /cases/$id/findings   # Every list is empty, since mint meets the need for tea.
call $pat POST /cases/$id/amend '{"sell_down_days":45,"comment":"Give the stock longer"}'

# The three managers approve the amended case, and Sue carries it out.
for manager in $cat $sue $ned; do call $manager POST /cases/$id/approve '{"revision":2}'; done
call $sue POST /cases/$id/stop-orders '{}'
call $sue POST /cases/$id/sell-down '{}'
call $sue POST /cases/$id/remove '{"write_off_stock":true}'
```

## Routes

Everyone who's signed in may read everything. In this table, a field with `?` is optional. Lists other than
/people take `limit` and `from`, which is the previous page's `next`. A refusal has an `error` code, a
`message`, and the ids that it's about. A write may carry an `Idempotency-Key`.

| Route | Who | Body or reply |
|-|-|-|
| `POST /login`, `/logout`, `/password` | anyone with an account | `name`, `password`; nothing; `old_password`, `password` |
| `POST /people` | admin | `name`, `password`, `job` (`role`, `areas?`) |
| `PUT /people/:id/job`, `DELETE /people/:id` | admin | `role`, `areas?`; disables the account |
| `PUT /stores/:id` | steward | `name`, `region` |
| `PUT /needs/:id` | steward | `name`, `is_essential` |
| `PUT /products/:id` | steward | `name`, `category`, `price`, `cost`, `needs`, `refill_for?` (devices), `refill_days?` (of a device); those two are kept if left out |
| `PUT /products/:id/shares` | steward | `shares`, by alternative, which add up to at most 1 |
| `POST /stores/:id/listings` | steward | `listings`, by product: `yearly_units`, `stock`, `last_sold?` |
| `POST /cases` | planner | `title`, `sell_down_days`, `lines` (`store`, `product`) |
| `POST /cases/:id/amend` | its author, or its managers to take their lines out | `take_out?` (`store?`, `product?`), `add?` (`store`, `product`), `sell_down_days?`, `comment?` |
| `POST /cases/:id/approve`, `/reject` | its managers | `comment?`, and to approve, `revision?` (1 if left out) and `accept_refill_gaps?` |
| `POST /cases/:id/stop-orders`, `/sell-down`, `/remove` | supply manager | `comment?`, `accept_refill_gaps?`, and to remove, `write_off_stock?` |
| `POST /cases/:id/withdraw` | its author, or admin | `comment?` |
| `POST /cases/:id/hand-over` | its author, or admin | `to` (the account id of a planner with no standing approval of it), `comment?` |
| `GET /cases?stage=`, `/cases/:id` | | the author, stage, revision, reviews and history |
| `GET /cases/:id/revisions/:n` | | `added`, `taken_out`, `sell_down_days` |
| `GET /cases/:id/findings` | | `essential_gaps`, `refill_gaps`, `conflicts`, `relies_on`, `relied_on_by` |
| `GET /cases/:id/estimate` | | `totals`, and each survivor's gain in all the stores |
| `GET /cases/:id/estimate/lines` | | the same for each store and product |
| `GET /people`, `/stores`, `/needs`, `/products`, `/products/:id`, `/products/:id/shares`, `/stores/:id/listings`, `/healthz` | | |

## Known limits

- Each store is rounded to whole units alone, so a slow seller's national totals can be far out.
- Findings and estimates are only as fresh as the steward's figures. An old `last_sold` hides a refill gap, and
  stock isn't run down as days pass. Estimates mislead around another case's removal: its shoppers are left out
  until new figures are loaded, and may then be counted twice.
- Approvals stand when the catalog changes or the estimate gets worse. `accept_refill_gaps` also accepts gaps
  that have opened since the refusal that the manager saw.
- If a store moves, its new region has no say in the lines that a case already has.
- Figures for a removed product are taken with no warning, and don't bring it back to that store.
- A case that conflicts with over a hundred others of 5,000 lines each can get 413 for its last approval.

## Running it for a retailer

The server listens on 127.0.0.1:8080, unless `HOST` or `PORT` says otherwise. It saves its data in data/, or in
the folder that `DATA` names.

**The admin is trusted,** since they choose each person's first password. They can sign in as anyone who
hasn't changed it, and can make an account for every job. So an admin alone could edit the catalog,
propose a case, give all of its approvals, accept its refill gaps and remove its products, and the
history would show those accounts. The rules about authors and roles keep accounts apart, not people.
Everyone should change their first password, by `POST /password`.

**To replace an admin,** restart with an `ADMIN_NAME` that has never been used, and its `ADMIN_PASSWORD`.
Sign in as that admin, find the earlier one's id in `GET /people`, and send `DELETE /people/:id`. An admin can
disable any earlier admin, but not a later one or themselves. The accounts that the earlier admin made still
work, so disable any whose password they may know. Starting with a name that was used before changes nothing:
it neither sets a new password nor brings a disabled admin back.

**The data is also kept in memory,** where a million listings took about 60 MB. Every revision is kept, and one
that replaces 5,000 lines takes up to about 2 MB.

**Other writes wait** for an amendment, a hand-over, an approval or a later step. One of those usually takes up
to 0.4 s at 5,000 lines, or 1 s if it accepts 100,000 refill gaps. An approval or a step can take about 2 s if each
of 5,000 stores has hundreds of products in other cases, or thousands of listings to go through for a need or a
device. Any of them is refused after 15 s. With 300 products leaving each of 5,000 stores, estimating one more
takes 5 to 20 s, which holds up no write.

## What is proved, and what is only tested

`stet prove --thorough` checks the proofs, and `stet test --thorough --scripts` runs the tests.

Here a product *stays* in a store if it's listed there, and neither this case nor an approved one drops it.
It's *live* there if it has any yearly units or stock, and only a live product counts for a need or a device.
Two open cases are *rivals* if each has shoppers who might try the other's product, among their first three
alternatives. All of the proofs take a listing's status as saying which case is dropping it.

### Proved for every route

These proofs take the library's store on trust. Each write is checked for the same rules too.
- A new case asks for a review of supply, of each product's category and of each store's region. Only
  an amendment changes which reviews it needs, and it's approved only once they all are.
- Only a manager whose job covers a review can approve it. The case's author can't, and nor can whoever
  proposed it or is recorded as amending it as a planner. Nor is a refill gap ever recorded as accepted at the
  request of one of those.
- No case is handed to someone whose approval stands on it. But a case that an older build had already handed
  to one of its approvers keeps its approvals, so its author may still show among them.
- A case's author changes only if that author or an admin makes the change, while the case is open. The
  history then gains one `handed_over` entry, which says by whom and to whom, and nothing else in the case
  changes.
- A new case's history says who proposed it. No entry is ever changed or removed, and nobody is dropped from
  the record of who has amended the case.
- A line keeps the category and region that it joined with. One that an older build saved takes those of
  its case's first amendment.
- An amendment gives no approval. After one in review, the case still asks for supply's review and for
  each line's category and region, and an added line has none of its three approvals yet. So a case is
  approved only if those managers approved it with each line in it, and the line has been in it since.
- No amendment changes a case's stage or accepts a refill gap. Past review, it adds no line, and leaves
  the days and the reviews as they are.
- When a case is approved, each essential need that its products meet has a live product that stays in
  that store.
- A case isn't approved while it has a rival that's approved and unfinished.
- No case is approved, stops orders, begins selling down or is removed while it has a refill gap that
  isn't recorded as accepted.
- No case goes through its stages out of order, and a closed one never changes.

### Proved of the functions that the routes call

Passing those functions the right case and date, and sending their answers as JSON and in pages, is only
tested.

These are about approvals and later steps:
- If a store had a live product for an essential need before an approval, it still has one afterward.
- When a case is approved, each rival loses all its approvals. So does a case that it leaves with all of a
  store's live products for an essential need or a recently sold device, if the approved case drops a live one too.
- No manager can approve a case that has an approved rival. Nor can they approve one that has a refill gap,
  unless they accept it.
- A manager can only approve the case's present revision.
- The refill check for stopping orders, selling down and removal accepts no gap unless it's asked to. Which
  gaps are recorded as accepted, then and at the last approval, is only tested.

These are about amendments and hand-overs:
- An amended case has just the lines that were added, and its earlier ones that no `take_out` entry
  matched. Their order is only tested.
- Only the author, as a planner, may add lines or change the days, and that's recorded. A manager may only
  take out lines in their own areas, or any lines for supply.
- After an amendment in review, a case has just the reviews that its lines need, and one is left to give.
  An added line clears the approvals for every line in its store, and new days clear supply's. That the
  other approvals stand is only tested.
- Those last two rules are proved of code that's told which lines and days have changed. Telling it that
  correctly is only tested.
- A hand-over gives the case to the account that was named, whose job is planner, and changes no other case,
  no listing and nothing in the catalog. That the account isn't disabled is only tested.

These are about findings:
- Findings have every essential gap, refill gap, conflict and linked case, and no others. A shared need or
  device links two cases only while both are in review, and both drop a live listing for it. Which product,
  need or device is shown for a link is only tested.
- If a device has yearly sales in a store, and no `last_sold` before today, a case that takes its last live
  refill there has a gap. A device never counts as its own refill.
- Saving a product changes no other, and keeps its refill links and period unless the request has them.

These are about estimates:
- An estimate has one line for each store and product that was asked for, in order. In each, demand
  goes only to products that stay in that store.
- In each line, transferred and lost units are never negative, and add up exactly to the listing's
  demand plus what it inherits from approved cases. A product that's approved to leave inherits nothing. How
  much is lost, how much goes to each product, and how much a case in review inherits, is only tested.
- Sales are the units at each product's own price. Leftover stock is what wouldn't sell in the days that
  are left, at cost. Counting those days is only tested.
- Each total is the sum of the case's lines, each counted once. Each survivor stays in one of the case's
  stores, its gain is the sum of what the lines send it, and the gains come to the transferred total.

### Checked on every write

These aren't proved, but a write that would break one is refused.
- A listing's status agrees with the stage of the case that has it, and a line that's taken out goes back on sale.
- A saved revision never changes.
- Only one of a case's managers records a gap as accepted.
- Only an admin gives out jobs, and only a steward edits stores, needs, products and shares.
- Nothing in the catalog is deleted.

### Only tested

Only tests show that a valid request is accepted, and that refusals come in the right order. The same goes for
the check of essential needs on the steps after approval, writing off stock, refusing a product as its own
refill, what each revision shows, and the rest of the history. Tests alone also cover the other rules about roles,
such as that nobody acts as two kinds of manager, and which admin may disable which.
- Some tests race approvals, amendments, hand-overs, steps and product updates. Others crash the server or fail
  its disk during an approval, an amendment or a hand-over.
- Generated walks (src/walks.tests) take the real server from proposals to removals, among amendments,
  hand-overs, catalog changes, job changes and power failures. They compare its refusals, authors, lines,
  revisions, reviews, refill links, findings and estimates with a plain model, on two stores and six products.
- src/workflow.tests compares the survivors' gains with a model that follows each shopper's path,
  and checks that approved cases count each unit once between them. src/inheritance.tests checks, on drawn
  stores, that a line inherits just what the leaving products' own estimates send it.
- src/sizes.tests holds each search to a CPU budget, with 5,000 related products in the catalog, and
  an amendment too, with 10,001 reviews. It does the same for a national case's estimate and approvals, in
  samples of stores that have had a deep range cut or have local suppliers. `slow/run` times those two on the
  built server, with all 5,000 stores.
- Two searches in src/main.tests send generated requests, one from each side of approval, and fail on a 500.
- test/largest_case.stet takes a case of 5,000 lines and 100,000 refill gaps through the built server,
  and replaces all of its lines and hands it over on the way.
