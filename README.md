# Dropping products from stores

An HTTP service that reviews proposals to stop selling products in particular stores. It estimates
lost sales, the survivors' extra demand and leftover stock, and finds essential needs, refills and
other proposals that stand in the way. Category, supply and regional managers review a case in
parallel, and an approved case goes on to stopping orders, selling down and removal. NOTES.md has the
open questions and the finer rules.

## Running it

    stet build
    ADMIN_NAME=admin ADMIN_PASSWORD='a long password' tmp/main

It listens on 127.0.0.1:8080 (`HOST` and `PORT`), and saves its data in data/ (`DATA`). The data is
also kept in memory, where a million listings took about 60 MB.

This takes one case from its proposal to its removal:

```sh
field() { sed "s/.*\"$1\":\"\([^\"]*\)\".*/\1/"; }
log_in() { curl -s 127.0.0.1:8080/login -d "name=$1&password=a+long+password" | field token; }
call() { curl -s -X "$2" "127.0.0.1:8080$3" -H "Authorization: Bearer $1" ${4:+--json "$4"}; echo; }
hire() { call $admin POST /people '{"name":"'$1'","password":"a long password","job":'$2'}' >&2; log_in $1; }

admin=$(log_in admin)
sam=$(hire sam '{"role":"steward"}')
pat=$(hire pat '{"role":"planner"}')
cat=$(hire cat '{"role":"category_manager","areas":["drinks"]}')
sue=$(hire sue '{"role":"supply_manager"}')
ned=$(hire ned '{"role":"regional_manager","areas":["north"]}')

call $sam PUT /stores/leeds '{"name":"Leeds","region":"north"}'
call $sam PUT /needs/tea '{"name":"Tea","is_essential":true}'
call $sam PUT /products/green '{"name":"Green","category":"drinks","price":3,"cost":1.5,"needs":["tea"]}'
call $sam PUT /products/mint '{"name":"Mint","category":"drinks","price":2.5,"cost":1,"needs":["tea"]}'
call $sam PUT /products/green/shares '{"shares":{"mint":0.6}}'
call $sam POST /stores/leeds/listings \
  '{"listings":{"green":{"yearly_units":730,"stock":100},"mint":{"yearly_units":900,"stock":50}}}'

id=$(call $pat POST /cases \
  '{"title":"Drop green","sell_down_days":30,"lines":[{"store":"leeds","product":"green"}]}' | field id)
call $pat GET /cases/$id/estimate   # 438 units go to mint, 292 are lost, and 40 are left over
call $pat GET /cases/$id/findings
for manager in $cat $sue $ned; do call $manager POST /cases/$id/approve '{}'; done
call $sue POST /cases/$id/stop-orders '{}'
call $sue POST /cases/$id/sell-down '{}'
call $sue POST /cases/$id/remove '{"write_off_stock":true}'
```

## Routes

Everyone who's signed in may read everything. A field with `?` is optional. Lists other than
/people take `limit` and `from`, which is the previous page's `next`. A refusal has an `error` code,
a `message`, and the ids that it's about. A write may carry an `Idempotency-Key`.

| Route | Who | Body or reply |
|-|-|-|
| `POST /login`, `/logout`, `/password` | anyone with an account | `name`, `password`; nothing; `old_password`, `password` |
| `POST /people` | admin | `name`, `password`, `job` (`role`, `areas?`) |
| `PUT /people/:id/job`, `DELETE /people/:id` | admin | `role`, `areas?`; disables the account |
| `PUT /stores/:id` | steward | `name`, `region` |
| `PUT /needs/:id` | steward | `name`, `is_essential` |
| `PUT /products/:id` | steward | `name`, `category`, `price`, `cost`, `needs`, `refill_for?` (devices), `refill_days?` (of a device) |
| `PUT /products/:id/shares` | steward | `shares`, by alternative, which add up to at most 1 |
| `POST /stores/:id/listings` | steward | `listings`, by product: `yearly_units`, `stock`, `last_sold?` |
| `POST /cases` | planner | `title`, `sell_down_days`, `lines` (`store`, `product`) |
| `POST /cases/:id/approve`, `/reject` | its managers | `comment?`, and to approve, `accept_refill_gaps?` |
| `POST /cases/:id/stop-orders`, `/sell-down`, `/remove` | supply manager | `comment?`, and to remove, `write_off_stock?` |
| `POST /cases/:id/withdraw` | its author, or admin | `comment?` |
| `GET /cases?stage=`, `/cases/:id` | | the stage, reviews and history |
| `GET /cases/:id/findings` | | `essential_gaps`, `refill_gaps`, `conflicts`, `relies_on`, `relied_on_by` |
| `GET /cases/:id/estimate` | | `totals`, and each survivor's gain in all the stores |
| `GET /cases/:id/estimate/lines` | | the same for each store and product |
| `GET /people`, `/stores`, `/needs`, `/products`, `/products/:id`, `/products/:id/shares`, `/stores/:id/listings`, `/healthz` | | |

## What's checked

**Proved,** taking the library's store on trust:
- If a store had a product for an essential need before an approval, it still has one afterward that
  no approved case is taking away.
- In each line of an estimate, demand goes only to products that the store sells, and that are
  neither in that case nor approved to leave.
- In each line, transferred and lost units are never negative, and add up exactly to the listing's
  demand plus what it inherits. They add up in the totals too, and the survivors' gains come to the
  transferred total. How much goes to each product, and how much is inherited, is only tested.
- An approval moves a case on only once each of its reviews is approved. Working out which reviews it
  needs is only tested.
- No route takes a case through its stages out of order, or changes a closed one.

**Checked on every write,** which is refused if it fails: each review is approved by a manager whose
job covers it, an approved case has no approval from its author, and a listing's status agrees with
its case's stage.

**Only tested:** finding and refusing cases that rely on each other, that a safe case isn't refused,
and the units that each survivor gains (all against a plain model); money, leftover stock and
refills; the other rules about roles; approvals that race, and crashes and disk faults during one.
test/largest_case.stet takes a case of 5,000 lines through the built server.
