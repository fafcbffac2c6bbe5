# Household Ration Periods

An HTTP service that works out food rations person by person and day by day, so that families who
split, reunite or move keep their proper share.

Registrars record who is in each household. Managers keep the stock, set rations by age and open
distributions. Distribution staff work from a picking list, and give each household a receipt. The
choices that the spec left open are in [NOTES.md](NOTES.md).

## Running it

    stet build
    ADMIN_NAME=admin ADMIN_PASSWORD='a long password' tmp/main

It listens on `HOST` and `PORT` (127.0.0.1:8080), and keeps its data in the folder `DATA` (data/).
In another shell, this takes a household from its arrival to its receipt. An admin may do every job.

    url=127.0.0.1:8080 today=$(date -u +%F)
    token=$(curl -s $url/login --json '{"name":"admin","password":"a long password"}' |
      sed 's/.*"token":"\([^"]*\)".*/\1/')
    api() { curl -s -H "Authorization: Bearer $token" -X "$1" "$url$2" ${3:+--json} ${3:+"$3"}; echo; }

    api PUT /foods/maize '{"package_grams":500}'
    api PUT /foods/rice '{"package_grams":1000,"substitutes":[{"food":"maize","grams_per_kg":1100}]}'
    api POST /foods/maize/stock '{"packages":40}'
    api PUT /rations/$today '{"bands":[{"from_months":0,"grams":{"rice":200}},
                                       {"from_months":60,"grams":{"rice":400}}]}'
    api POST /households '{"id":"h-1","priority":1}'
    api POST /arrivals '{"household":"h-1","on":"'$today'","people":[{"id":"p-1","born":"1990-05-17"}]}'
    api POST /births '{"id":"p-2","household":"h-1","born":"'$today'"}'
    api POST /distributions '{"through":"'$today'"}'
    api GET /distributions/1/picking-list
    api POST /distributions/1/hand-overs '{"household":"h-1"}'
    api GET /distributions/1/receipts/h-1/print
    api POST /distributions/1/close

## Routes

| Who | Route | Body, or what it shows |
|-|-|-|
| anyone | `POST /login` | `name`, `password`. Send the reply's `token` as a bearer token |
| anyone | `GET /healthz` | Whether it's up |
| all staff | `POST /logout`, `POST /password` | For the second, `old_password`, `new_password` |
| admin | `POST /staff` | `name`, `password`, `role`: registrar, manager, distributor or admin |
| admin | `GET /staff`, `DELETE /staff/:id` | |
| registrar | `POST /households` | `id`, `priority` from 1, which is served first, to 99 |
| registrar | `PATCH /households/:id` | `priority` |
| registrar | `POST /arrivals` | `household`, `on`, `people`: each an `id` and `born` |
| registrar | `POST /births` | `id`, `household`, `born` |
| registrar | `POST /moves` | `people`, `to`. To split a family, register a new household first |
| registrar | `POST /departures` | `people`, `last_day` |
| registrar | `POST /returns` | `people`, `household`, `on` |
| registrar | `PATCH /people/:id`, `DELETE /people/:id` | Corrects `born`, or removes a mistaken record |
| manager | `PUT /foods/:id` | `package_grams`, `substitutes`: each a `food` and `grams_per_kg` |
| manager | `POST /foods/:id/stock` | `packages`, which is negative for a loss |
| manager | `PUT /rations/:from`, `DELETE /rations/:from` | `bands`: each `from_months` and daily `grams` by food |
| manager | `POST /distributions` | `through`, the last day to cover |
| manager | `POST /distributions/:number/close` | Lets uncollected parcels lapse |
| distributor | `POST /distributions/:number/hand-overs` | `household`. The reply is its receipt |
| all staff | `GET /households/:id?through=DATE` | Members, uncovered days and their rations, by default through today |
| all staff | `GET /households`*, `/people/:id`, `/foods`, `/rations` | |
| all staff | `GET /distributions/preview?through=DATE` | Each group's cuts and the packages, without opening anything |
| all staff | `GET /distributions`*, `/distributions/:number` | |
| all staff | `GET /distributions/:number/picking-list`* | Total packages, and each household's |
| all staff | `GET /distributions/:number/receipts/:household` | Add `/print` for plain text |
| all staff | `GET /households/:id/receipts`* | |

\* These come in pages. Pass a reply's `next` as `?from=`, and `limit` for up to 1,000 at a time.

A refusal looks like `{"error":"already_handed_over","message":"…"}`, and saves nothing. A write that
is repeated with the same `idempotency-key` header is done once.

The data is held in memory and synced to disk before each reply. With six foods, a distribution for
100,000 people opens in about a second, and its receipts add about 10 MB. The most that has been
tried is 500,000 people in 100,000 households, which took 4 seconds and under 1 GB.

## What is proved, checked and tested

**Proved,** for one person or one food at a time:
- A person's uncovered days are exactly those on which they were here and that come after their
  last covered day, each listed once. Recording a parcel of those days settles them and no others.
  A move changes neither their days nor their carry.
- Sharing a supply within a group gives each household the same fraction of its ration, to the gram.
- Rounding never uses more packages than the stock, never gives over half a package extra, and never
  leaves a household half a package short while one is left.
- Splitting a remainder among people loses no gram.
- A substitute replaces as much as it can, at its rate and within what is available.

**Checked at every change,** which is refused if it fails:
- A hand-over covers no day that was covered before, and nothing else changes covered days or carry.
- What a parcel is due equals what leaves the warehouse plus the change in its people's carry.
- A parcel is handed over once and then never changes, one distribution is open at a time, and no
  more stock is set aside than there is.

**Only tested:** rations by age and date; finding a household's members, and how the proved steps
are put together into a plan; the order of priority groups and substitutes; picking lists and the
wording of receipts; who may use each route; and races, crashes and disk faults. Long random
histories are compared with a ledger that has an entry for each person and day.
