# Household Ration Periods

This is an HTTP service for an organization that gives food to refugees. It works out rations person
by person and day by day, so that families who split, reunite or move keep their proper share.

Registrars record who is in each household. Managers keep the stock, set daily rations by age and
decide when food is given out. Distributors hand it over, and give each household a receipt.

## How it works

A person is owed a ration for each day that they are here. Once they have been given food for a day,
that day is **covered**. Covered days are kept with the person, and not with their household.

The main job is a **distribution**. A manager opens one through a date, and the service works out a
**parcel** of whole packages for each household's uncovered days. The parcels go on a **picking list**,
and their stock is reserved. Handing a parcel over covers its days and makes its receipt. When the
manager closes the distribution, the parcels that nobody collected **lapse**, and their days stay owed.

- **Carry** is the grams that a household was due but didn't get, since packages can't be split. It's
  added to the next parcel. A household that is due 2,400 g in 1,000 g packages gets two, and carries
  400 g.
- An **advance** is carry with a minus sign. A household that is due 2,600 g gets three packages, and
  the extra 400 g are taken from its next parcel.
- A **cut** is the fraction of their rations that households go without when stock is short. Those of
  one priority are a **group**, and all take the same cut. Group 1 is served first, then group 2, and
  so on. A **substitute** is a food that a manager allows to stand in for a missing one.
- A **shortfall** is the grams of a ration that a cut left unmet, after substitutes. The days still
  count as covered, so no ordinary distribution makes it up.
- A **top-up** is a distribution that makes up the shortfalls of an earlier one, once the food has come.
- A **late parcel** is one that a manager adds to an open distribution for a household that has none in
  it, such as a family that has just arrived.

A household can get an **empty parcel**, which is handed over like any other, covers its days and
carries its grams forward. One that is owed food but gets no parcel is **deferred**, and keeps its days.

[NOTES.md](NOTES.md) has the rules that must always hold, and the finer ones that this page leaves out.

## Running a distribution

Build the service and start it. The two settings make the first account, an admin, who may do every job.

    stet build
    ADMIN_NAME=admin ADMIN_PASSWORD='a long password' tmp/main

It listens on `HOST` and `PORT` (127.0.0.1:8080), and keeps its data in the folder `DATA` (data/).
In another shell, this takes a mother and her newborn from their arrival to their receipt.

    url=127.0.0.1:8080 today=$(date -u +%F)
    token=$(curl -s $url/login --json '{"name":"admin","password":"a long password"}' |
      sed 's/.*"token":"\([^"]*\)".*/\1/')
    api() { curl -s -H "Authorization: Bearer $token" -X "$1" "$url$2" ${3:+--json} ${3:+"$3"}; echo; }

    api PUT /foods/maize '{"package_grams":500}'
    api PUT /foods/rice '{"package_grams":1000,"substitutes":[{"food":"maize","grams_per_kg":1100}]}'
    api POST /foods/maize/stock '{"packages":40}'
    api PUT /rations/$today '{"bands":[{"from_months":0,"grams":{"rice":200}},
                                       {"from_months":60,"grams":{"rice":400}}]}'
    api POST /households '{"id":"h-1","priority":1}'
    api POST /arrivals '{"household":"h-1","on":"'$today'","people":[{"id":"p-1","born":"1990-05-17"}]}'
    api POST /births '{"id":"p-2","household":"h-1","born":"'$today'"}'
    api POST /distributions '{"through":"'$today'"}'
    api GET /distributions/1/picking-list
    api POST /distributions/1/hand-overs '{"household":"h-1"}'
    api POST /distributions/1/close
    api GET /distributions/1/receipts/h-1/print

The last line prints this receipt, with today's date.

    Receipt for household h-1
    Distribution 1, handed over on 2027-01-08

    Person  From        Through
    p-1     2027-01-08  2027-01-08
    p-2     2027-01-08  2027-01-08

    Food   Ration    Due  Carried in    Received  Carried on  Short
    maize     0 g  660 g         0 g   1 x 500 g       160 g    0 g
    rice    600 g    0 g         0 g  0 x 1000 g         0 g    0 g

    "Due" is what the stock allowed. Grams that are carried on are added to
    your next parcel, or taken from it if they have a minus sign.

Their ration for the day is 600 g of rice. There is none, so they are due 660 g of maize instead, and
are short of nothing. They get one 500 g package, and carry the other 160 g.

## Routes

| Who | Route | Body, or what it shows |
|-|-|-|
| anyone | `POST /login` | `name`, `password`. Send the reply's `token` as a bearer token |
| anyone | `GET /healthz` | Whether it's up |
| all staff | `POST /logout`, `POST /password` | For the second, `old_password`, `new_password` |
| admin | `POST /staff` | `name`, `password`, `role`: registrar, manager, distributor or admin |
| admin | `GET /staff`, `DELETE /staff/:id` | Removes anyone else, even an admin. Your own id gets 409 `own_account` |
| registrar | `POST /households` | `id`, `priority` from 1 to 99 |
| registrar | `PATCH /households/:id` | `priority` |
| registrar | `POST /arrivals` | `household`, `on`, `people`: each an `id` and `born` |
| registrar | `POST /births` | `id`, `household`, `born` |
| registrar | `POST /moves` | `people`, `to`. To split a family, register a new household first |
| registrar | `POST /departures` | `people`, `last_day` |
| registrar | `POST /returns` | `people`, `household`, `on` |
| registrar | `PATCH /people/:id`, `DELETE /people/:id` | Corrects `born`, or removes a mistaken record |
| manager | `PUT /foods/:id` | `package_grams`, `substitutes`: each a `food` and `grams_per_kg` |
| manager | `POST /foods/:id/stock` | `packages`, which is negative for a loss |
| manager | `PUT /rations/:from`, `DELETE /rations/:from` | `bands`: each `from_months` and daily `grams` by food |
| manager | `POST /distributions` | Either `through`, the last day to cover, or `top_up_of`, the number of an ordinary distribution |
| manager | `POST /distributions/:number/parcels` | `household`, which has no parcel in it yet. The reply is its entry on the picking list |
| manager | `POST /distributions/:number/close` | Lets uncollected parcels lapse |
| distributor | `POST /distributions/:number/hand-overs` | `household`. The reply is its receipt |
| all staff | `GET /households/:id?through=DATE` | Members, uncovered days and their rations, by default through today |
| all staff | `GET /people/:id` | Their record, with their `shortfalls` by distribution |
| all staff | `GET /households`*, `/foods`, `/rations` | |
| all staff | `GET /distributions/preview?through=DATE`, or `?top_up_of=NUMBER` | Each group's cuts and the packages, without opening anything |
| all staff | `GET /distributions`*, `/distributions/:number` | `short_grams` is what its people are still short of, by food |
| all staff | `GET /distributions/:number/picking-list`* | Total packages, and each household's |
| all staff | `GET /distributions/:number/receipts/:household` | Add `/print` for plain text |
| all staff | `GET /households/:id/receipts`* | |

\* These come in pages. Pass a reply's `next` as `?from=`, and `limit` for up to 1,000 at a time.

A refusal looks like `{"error":"already_handed_over","message":"…"}`, and saves nothing. A write that
is repeated with the same `idempotency-key` header is done once.

### Moves and departures

When a move takes the last of a household's people who haven't left, those who have left go along, so
that the family can collect their share. The reply lists them after the people named, in order of id.
Nothing else takes anyone along, so **if a departure is recorded only after the family has moved, a
registrar has to move that person too.**

A departure corrects a last day that is already on record, so **people whose last days differ can't be
named in one.** That gets 409 `mixed_departures`, whose `field` is the one who left first. If everyone on
a parcel and in its household has left before today, handing it over gets 409 `all_left`.

### Top-ups and late parcels

Each food on a receipt shows its shortfall as `short_grams`. A top-up's receipt has `top_up_of`, an
empty `covered`, and `topped_up`, which lists the people whose shortfalls it counts, with their dates
from the original.

A late parcel goes by the rations that its distribution opened with, and comes from the stock that
isn't reserved. It leaves out anyone who is in another parcel that is still waiting. **It takes the
same cut as the other parcels of its priority.** What the free stock and substitutes can't supply of
that share is carried forward to its next parcel, and isn't a shortfall. If that is over half of all
that it's due, it gets 409 `uneven_cut`, which names the foods, and its days stay owed. It can be added
once there is more stock or a substitute.

## Speed and memory

The data is held in memory and synced to disk before each reply. With six foods, a distribution for
100,000 people opens in about a second, and its parcels add about 10 MB, collected or not. The most
that has been tried is a million people in 200,000 households, which took 5 seconds and 1.6 GB.
It takes half as long again when stock is short and households have unused advances.
A top-up opens about as fast, and with all of that million short, the service took 1.9 GB. Opening a
distribution, adding a parcel or handing one over may use up to 2 GB and 30 seconds.

Other writes wait for a hand-over. For a household of 10,000 that is short of six foods, it takes
0.2 seconds, and with 150 foods, 3 seconds. They also wait for a late parcel, which reads all of its
distribution's others. That takes 0.05 seconds for 100,000 people, and 0.2 for a million.

## Limits

Large packages
- A later group may get a package that an earlier one needs but can't share evenly. Three families of
  priority 1 that would each round up to the only sack can all be deferred, while priority 2 gets it.
- Packages that are too large for every household of a group can stay on the shelf. Four 25 kg sacks
  do if ten households are each due 10 kg. That group's share of them isn't passed to the next group,
  though it gets no package.
- Carry that is too small to pack can keep sacks on the shelf too, since it's counted against the stock.
- Carry stays in its own food. Grams of one that is never stocked again stay on record, unpaid.
- A shortfall that is too small for a package stays on record, unless another household of its group
  gets a package in the same top-up.

Late parcels
- A late family takes its group's cut even when more food has come. So a family of lower priority can
  get more, and one late family can set the cut for the next. A deferred baby can't be added when its
  food comes, if its group's parcels had a ration of that food and got none.
- A late parcel's printed "Due" can include grams that the stock lacked.
- A baby who is born after its household's parcel was picked waits for the next distribution, as does
  anyone else who joins it then.
- A picking list's total can mix package sizes, if a food's size changes before a late parcel is added.

Records
- A wrong first day is put right only by removing the person and registering them again, before
  their first ration.
- A mistaken return can't be undone.
- A receipt has only the id of its distributor, who can't be looked up once their account is removed.

Stored data
- After a kill, a data file that has lost its end can open without its last hand-overs. Only a line in
  the log warns of it.
- Parcels are kept for good and in memory, even those that lapsed. Reopening daily for 100,000 people
  adds about 3.6 GB a year. Shortfalls are kept in memory until they are made up.
- Parcels that were picked before the service had top-ups leave no shortfall, even if they are handed
  over later. Their cuts can't be made up, and their receipts have no `short_grams`. Their distribution
  takes no late parcel, which gets 409 `rations_not_kept`.

## What is proved, checked and tested

In short, the core arithmetic is proved: which days a person is owed, that a group's parcels are cut
evenly when a distribution opens, that a parcel's people carry just what it leaves over, and that no more
is picked than is in stock. It's also proved that no route uncovers a day or changes a parcel that was
handed over, and that a stranger can only sign in or ask whether the service is up. Changes to covered
days, carry, shortfalls and reserved stock are checked as they are saved. Most of what connects those
steps to the routes is only tested. So are the amounts of rations by age, which role may use which
route, and races, crashes and disk faults.

*Proved* means for every input, trusting the store, whenever the call returns. *Checked* means that every
change is tested as it's made, and refused if it fails. `stet prove --thorough` proves the claims, and
`stet test --thorough --scripts` runs the tests. Some of those compare long random histories with a plain
ledger, which works out each day, cut, substitute, carry and shortfall for itself.

Some gaps are shared by all the rules:
- Unless a proof is said to cover every route, it's about one step, such as working out a distribution.
  Apart from the checks below, only tests show that the routes give each step the right records, and
  save and show its answer.
- Only tests show that a valid request is accepted. In particular, nothing proves that a late household
  gets a parcel when there is food for it.

The rest goes through the rules in [NOTES.md](NOTES.md), by their numbers there.

**1. No day gets two rations.**
- Proved: no route makes a covered day uncovered again, or opens a distribution while one is open.
  A person's uncovered days are exactly the days that they were here after their last covered day,
  each listed once. A move changes neither their days nor their carry. A late parcel counts nobody who
  is in a waiting parcel of their household, or of one that their record says they moved from.
- Checked: a hand-over lists nobody twice, and covers no day twice and no day that was covered before.
  Nothing else changes covered days.
- Only tests show that each move goes on the person's record.

**2. No day is lost.**
- Proved: a household is owed just its members' uncovered days, apart from anyone whom a late parcel
  leaves out. A departure changes only the end of the latest stay, and a return adds only the days
  from its date. A hand-over settles the days that were picked and no others since rations began, even
  after departures, returns and corrections. No route leaves anyone in a household that doesn't exist.
- Proved, when a distribution opens: a parcel whose days have a ration is due at least a gram of
  something, and a group that gets no package gets no parcel.
- Checked: an ordinary hand-over skips no day that is owed, and the day that rations began stays fixed
  once food is being handed out.
- Only tests show that a household for which nothing is left gets no parcel, that a parcel has its
  household's days, and that a late one leaves out only those who are in a waiting parcel.

**3. What rounding or a late parcel leaves over is carried forward to the gram.**
- Proved: between them, a parcel's people carry just what it leaves over, if it lists each food once.
- Proved, for a group that is rounded: no household gets over half a package extra, or is left
  half a package short while one is free. If packages have to be given back, then while a household
  keeps one, no other gives back two more than it does, or is left over a package shorter. A late parcel
  is rounded alone.
- Proved, for a late parcel's food that its group has a ration of and that has no substitute: it's due
  at least its ration less its shortfall.
- Checked, for every food, even one that isn't in the parcel: a receipt lists it at most once, shows
  the carry that its people had before and have after, and shows what left the warehouse. Nothing
  but a hand-over changes carry.
- Only tests show that the right amounts are rounded, who gives a package back on a tie, and whose carry
  a parcel takes in.
- Only tests show that a late parcel is due no more than its share, what it gets of foods that have
  substitutes, and when it's refused for lacking too much.

**4. A group is cut evenly.** The first three points are about opening a distribution or a top-up.
- Proved: all its parcels of one priority are due the same fraction of each ration, rounded down to the
  gram, and the same goes for each substitute. So none of them is due less than another that needs no
  more of anything. If a group gets any package, each of its households that is considered and is due
  something has a parcel, even an empty one.
- Proved, for the stock that a group is given: no larger share of a food's own ration both fits the
  stock and gives anyone more. What it draws on a food, counting its carry, fits the stock, or else
  it's supplied none of it. A substitute replaces as much as it can with the grams that it's allowed,
  at its rate.
- Only tests show that every household is considered, but for those that are owed no days, have all
  left or have nothing left for them. They also show that each group is given all that the earlier
  ones left, the order of substitutes and how much each is allowed, rations by age and date, and that
  an opening is refused if the stock or rations changed while it was worked out.

Those proofs don't extend to a late parcel, which can be cut though the warehouse is full. Its cut
is the fraction of each ration that its group still lacks after substitutes.
- Proved: that cut is no deeper than that of any parcel of its group.
- Proved: the shortfalls that it shows match that cut.
- Only tests show that the cut is no shallower than theirs. Rule 3 covers the food that it gets.

**5. No package is promised that isn't there.**
- Proved: when a distribution opens, its parcels add up to its totals, and to no more than the stock
  that it was worked out from. A late parcel has no more than the stock that wasn't reserved.
- Checked: the reserved stock moves by just the packages that are picked or handed over, is nothing
  once the distribution closes, and is never more than there is. A picking list's stored totals are
  those of its parcels.

**6. A household has at most one parcel in a distribution, which is handed over once.**
- Proved for every route: a parcel is stored as its distribution opens, or is added to an open one
  that isn't a top-up, and is never removed. The only change to it is one hand-over, while that
  distribution is open.
- Proved: it's handed over only if someone on it or in its household has a last day of today or
  later, or none.
- Proved: a parcel is added only for a household that has none in that distribution, and every other
  stored parcel, collected or not, stays as it was.
- Only tests show how stored parcels appear as picking lists and receipts, a late parcel's exact
  amounts and the order of its refusals.
- Only tests show that data from before top-ups or late parcels opens with the same receipts, and that
  a late parcel can join a distribution that was opened before late parcels existed, if its rations
  were kept.

**7. Staff do only their own job.**
- Proved: every route but `/login` and `/healthz` needs a sign-in. Asking for a role lets in just
  that role and admins.
- Only tests show which role each route asks for, and that replies to strangers and former staff don't
  depend on who is registered or fed.

**8. A family that moves is owed what it was.**
- Proved: when a move takes the last of a household's people who haven't left, all its other members
  are chosen to go along. Nobody else is, and all of them have left. Moving a person changes only their
  household and their list of moves.
- Only tests show that those who are chosen are moved, their order in the reply, when there is room
  for them, and that the family is then owed the same days, rations and carry.

**9. There is always an admin.**
- Only tests show that an admin can remove anyone but themselves, that whoever is removed has no way in
  even after a restart, and that one is left when admins remove each other at once.

**10. A top-up makes up no gram twice, loses none and covers no day.**
- Proved, for one food: what its own stock supplies is never counted as unmet. A household's shortfall
  is its part of what is unmet, rounded up. That and its part of what was met add up to its whole
  ration. Each person gets their proportion of it to within a gram, and never more than their own
  ration.
- Proved: the shortfalls of a parcel's people add up to the parcel's. A top-up counts just those of a
  household's members who are short, once each and with the dates stored for them, and its ration is
  the sum of their shortfalls.
- Proved: handing over a top-up's parcel changes nobody's covered days.
- Checked: nobody's covered days change while a top-up is open.
- Checked: an ordinary receipt shows the total that it adds to its people's shortfalls. A top-up's shows
  the total that they have after it, and its ration is the total that they had before. Nothing but a
  hand-over changes a shortfall, one grows only when a second ordinary parcel adds days to it, and a
  distribution's total moves with its people's.
- Only tests show exactly how much of a group's ration is unmet, that each parcel shows the right
  shortfall, that it's split by the rations as picked, who gets the spare grams, and that each
  person's part is stored for them, with the original's dates.

**11. A group gives back only what rounding added, and never for a later group.**
- Proved: no parcel of an opening carries forward a whole package or more of a food, unless its group's
  carry alone overdraws the stock that the group was given.
- Only tests show that a group's parcels are the same as if no group came after it, and what happens
  to a household that ends with no parcel.

**12. A new departure replaces no last day.**
- Checked: no change both gives someone a last day who had none, and replaces someone's.
- Proved: last days count as mixed just when two of them differ and neither is the one given.
- Only tests show that the route then refuses, after its other refusals, and whom it points to.
