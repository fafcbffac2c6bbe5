# Household Ration Periods

An HTTP service that works out food rations person by person and day by day, so that families who
split, reunite or move keep their proper share.

Registrars record who is in each household. Managers keep the stock, set rations by age, open
distributions, add households that arrive late, and top up a cut when the food comes late.
Distribution staff work from a picking list, and give each household a receipt. The choices that the
spec left open are in [NOTES.md](NOTES.md).

## Running it

    stet build
    ADMIN_NAME=admin ADMIN_PASSWORD='a long password' tmp/main

It listens on `HOST` and `PORT` (127.0.0.1:8080), and keeps its data in the folder `DATA` (data/).
In another shell, this takes a household from its arrival to its receipt. An admin may do every job.

    url=127.0.0.1:8080 today=$(date -u +%F)
    token=$(curl -s $url/login --json '{"name":"admin","password":"a long password"}' |
      sed 's/.*"token":"\([^"]*\)".*/\1/')
    api() { curl -s -H "Authorization: Bearer $token" -X "$1" "$url$2" ${3:+--json} ${3:+"$3"}; echo; }

    api PUT /foods/maize '{"package_grams":500}'
    api PUT /foods/rice '{"package_grams":1000,"substitutes":[{"food":"maize","grams_per_kg":1100}]}'
    api POST /foods/maize/stock '{"packages":40}'
    api PUT /rations/$today '{"bands":[{"from_months":0,"grams":{"rice":200}},
                                       {"from_months":60,"grams":{"rice":400}}]}'
    api POST /households '{"id":"h-1","priority":1}'
    api POST /arrivals '{"household":"h-1","on":"'$today'","people":[{"id":"p-1","born":"1990-05-17"}]}'
    api POST /births '{"id":"p-2","household":"h-1","born":"'$today'"}'
    api POST /distributions '{"through":"'$today'"}'
    api GET /distributions/1/picking-list
    api POST /distributions/1/hand-overs '{"household":"h-1"}'
    api GET /distributions/1/receipts/h-1/print
    api POST /distributions/1/close

## Routes

| Who | Route | Body, or what it shows |
|-|-|-|
| anyone | `POST /login` | `name`, `password`. Send the reply's `token` as a bearer token |
| anyone | `GET /healthz` | Whether it's up |
| all staff | `POST /logout`, `POST /password` | For the second, `old_password`, `new_password` |
| admin | `POST /staff` | `name`, `password`, `role`: registrar, manager, distributor or admin |
| admin | `GET /staff`, `DELETE /staff/:id` | Removes anyone else, even an admin. Your own id gets 409 `own_account` |
| registrar | `POST /households` | `id`, `priority` from 1, which is served first, to 99 |
| registrar | `PATCH /households/:id` | `priority` |
| registrar | `POST /arrivals` | `household`, `on`, `people`: each an `id` and `born` |
| registrar | `POST /births` | `id`, `household`, `born` |
| registrar | `POST /moves` | `people`, `to`. To split a family, register a new household first |
| registrar | `POST /departures` | `people`, `last_day` |
| registrar | `POST /returns` | `people`, `household`, `on` |
| registrar | `PATCH /people/:id`, `DELETE /people/:id` | Corrects `born`, or removes a mistaken record |
| manager | `PUT /foods/:id` | `package_grams`, `substitutes`: each a `food` and `grams_per_kg` |
| manager | `POST /foods/:id/stock` | `packages`, which is negative for a loss |
| manager | `PUT /rations/:from`, `DELETE /rations/:from` | `bands`: each `from_months` and daily `grams` by food |
| manager | `POST /distributions` | Either `through`, the last day to cover, or `top_up_of`, the number of an ordinary distribution |
| manager | `POST /distributions/:number/parcels` | `household`, which has no parcel in it yet. The reply is its entry on the picking list |
| manager | `POST /distributions/:number/close` | Lets uncollected parcels lapse |
| distributor | `POST /distributions/:number/hand-overs` | `household`. The reply is its receipt |
| all staff | `GET /households/:id?through=DATE` | Members, uncovered days and their rations, by default through today |
| all staff | `GET /people/:id` | Their record, with their `shortfalls` by distribution |
| all staff | `GET /households`*, `/foods`, `/rations` | |
| all staff | `GET /distributions/preview?through=DATE`, or `?top_up_of=NUMBER` | Each group's cuts and the packages, without opening anything |
| all staff | `GET /distributions`*, `/distributions/:number` | `short_grams` is what its people are still short of, by food |
| all staff | `GET /distributions/:number/picking-list`* | Total packages, and each household's. A parcel with no `items` is handed over too, which covers its days and carries its grams forward |
| all staff | `GET /distributions/:number/receipts/:household` | Add `/print` for plain text |
| all staff | `GET /households/:id/receipts`* | |

\* These come in pages. Pass a reply's `next` as `?from=`, and `limit` for up to 1,000 at a time.

When a move takes the last of a household's people who haven't left, those who have left go along, so
that the family can collect their share. The reply lists them after the people named, in order of id.
Nothing else takes anyone along, so **if a departure is recorded only after the family has moved, a
registrar has to move that person too.**

A departure corrects a last day that is already on record, so **people whose last days differ can't be
named in one.** That gets 409 `mixed_departures`, whose `field` is the one who left first. If everyone on
a parcel and in its household has left before today, handing it over gets 409 `all_left`.

Each food on a receipt shows `short_grams`, the part of its ration that went unmet. **Only a top-up
makes that up.** Its receipt has `top_up_of`, an empty `covered`, and `topped_up`, which lists the
people whose shortfalls it counts, with their dates from the original.

A late parcel goes by the rations that its distribution opened with, and comes from the stock that
isn't reserved. It leaves out anyone who is in another parcel that is still waiting. **It takes the
same cut as the other parcels of its priority,** even if more food has come since. What the free stock and
substitutes can't supply of that share is carried forward to its next parcel, and isn't a shortfall. If
that is over half of all that it's due, it gets 409 `uneven_cut`, which names the foods, and its days
stay owed. It can be added once there is more stock or a substitute.

A refusal looks like `{"error":"already_handed_over","message":"…"}`, and saves nothing. A write that
is repeated with the same `idempotency-key` header is done once.

The data is held in memory and synced to disk before each reply. With six foods, a distribution for
100,000 people opens in about a second, and its parcels add about 10 MB, collected or not. The most
that has been tried is a million people in 200,000 households, which took 5 seconds and 1.6 GB.
It takes half as long again when stock is short and households have unused advances.
A top-up opens about as fast, and with all of that million short, the service took 1.9 GB. Opening a
distribution, adding a parcel or handing one over may use up to 2 GB and 30 seconds.

## Limits

- A wrong first day is put right only by removing the person and registering them again, before
  their first ration.
- Lapsed parcels are kept for good, and in memory. Reopening daily for 100,000 people adds about
  3.6 GB a year.
- Parcels that were picked before top-ups were added leave no shortfall, even if they are handed over
  later. Their cuts can't be made up, and their receipts have no `short_grams`.
- A distribution that was opened before top-ups were added takes no late parcel. That gets 409
  `rations_not_kept`.
- Shortfalls are kept in memory until they are made up. One that is too small for a package stays
  on record unless another household of its group gets a package in the same top-up.
- Other writes wait for a hand-over. For a household of 10,000 that is short of six foods, it takes
  0.2 seconds, and with 150 foods, 3 seconds. They also wait for a late parcel, which reads all of its
  distribution's others. That takes 0.05 seconds for 100,000 people, and 0.2 for a million.
- Carry stays in its own food. Grams of one that is never stocked again stay on record, unpaid.
- Packages that are too large for every household of a group can stay on the shelf. Four 25 kg sacks
  do if ten households are each due 10 kg.
- A later group may get a package that an earlier one needs but can't share evenly.

## What is proved, checked and tested

The numbers are those of the rules in [NOTES.md](NOTES.md). *Proved* means for every input, trusting the
store, whenever the call returns. *Checked* means that every change is tested as it's made, and refused
if it fails.

Some gaps are shared by all the rules:
- Unless a proof is said to cover every route, it's about one step, such as working out a distribution.
  That the routes give each step the right records, and save and show its answer, is only tested, apart
  from the checks below.
- That a valid request is accepted is only tested. In particular, nothing proves that a late household
  gets a parcel when there is food for it.
- Races, crashes and disk faults are only tested.

**1. No day gets two rations.**
- Proved: no route makes a covered day uncovered again, or opens a distribution while one is open.
  A person's uncovered days are exactly the days that they were here after their last covered day,
  each listed once. A move changes neither their days nor their carry. A late parcel counts nobody who
  is in a waiting parcel of their household, or of one that their record says they moved from.
- Checked: a hand-over lists nobody twice, and covers no day twice and no day that was covered before.
  Nothing else changes covered days.
- Only tested: that each move goes on the person's record.

**2. No day is lost.**
- Proved: a household is owed just its members' uncovered days, apart from anyone whom a late parcel
  leaves out. A departure changes only the end of the latest stay, and a return adds only the days
  from its date. A hand-over settles the days that were picked and no others since rations began, even
  after departures, returns and corrections. No route leaves anyone in a household that doesn't exist.
- Proved, when a distribution opens: a parcel whose days have a ration is due at least a gram of
  something, and a group that gets no package gets no parcel.
- Checked: an ordinary hand-over skips no day that is owed, and the day that rations began stays fixed
  once food is being handed out.
- Only tested: that a household for which nothing is left gets no parcel, that a parcel has its
  household's days, and that a late one leaves out only those who are in a waiting parcel.

**3. Rounding carries forward to the gram.**
- Proved: between them, a parcel's people carry just what it leaves over, if it lists each food once.
- Proved, for a group that is rounded: no household gets over half a package extra, or is left
  half a package short while one is free. If packages have to be given back, then while a household
  keeps one, no other gives back two more than it does, or is left over a package shorter. A late parcel
  is rounded alone.
- Checked, for every food, even one that isn't in the parcel: a receipt lists it at most once, shows
  the carry that its people had before and have after, and shows what left the warehouse. Nothing
  but a hand-over changes carry.
- Only tested: that the right amounts are rounded, who gives a package back on a tie, and whose carry
  a parcel takes in.

**4. A group is cut evenly.** When a distribution or a top-up opens:
- Proved: all its parcels of one priority are due the same fraction of each ration, rounded down to the
  gram, and the same goes for each substitute. So none of them is due less than another that needs no
  more of anything. If a group gets any package, each of its households that is considered and is due
  something has a parcel, even an empty one.
- Proved, for the stock that a group is given: no larger share of a food's own ration both fits the
  stock and gives anyone more. Its draw on a food fits the stock, or else it's supplied none of it. A
  substitute replaces as much as it can with the grams that it's allowed, at its rate.
- Only tested: that every household is considered, but for those that are owed no days, have all left
  or have nothing left for them. Also that each group is given all that the earlier ones left, the
  order of substitutes and how much each is allowed, rations by age and date, and that an opening is
  refused if the stock or rations changed while it was worked out.

Those guarantees don't extend to a late parcel, which can be cut though the warehouse is full. Its cut
is the fraction of each ration that its group still lacks after substitutes.
- Proved: that cut is no deeper than that of any parcel of its group.
- Proved: the shortfalls that it shows match that cut.
- Only tested: that the cut is no shallower than theirs. Rule 14 covers the food that it gets.

**5. No package is promised that isn't there.**
- Proved: when a distribution opens, its parcels add up to its totals, and to no more than the stock
  that it was worked out from. A late parcel has no more than the stock that wasn't reserved.
- Checked: the reserved stock moves by just the packages that are picked or handed over, is nothing
  once the distribution closes, and is never more than there is. A picking list's stored totals are
  those of its parcels.

**6. A parcel is handed over once.**
- Proved for every route: a parcel is stored as its distribution opens, or is added to an open one
  that isn't a top-up, and is never removed. The only change to it is one hand-over, while that
  distribution is open.
- Proved: it's handed over only if someone on it or in its household has a last day of today or
  later, or none.
- Only tested: how stored parcels are shown, as picking lists and receipts.

**7. Staff do only their own job.**
- Proved: every route but `/login` and `/healthz` needs a sign-in. Asking for a role lets in just
  that role and admins.
- Only tested: which role each route asks for, and that replies to strangers and former staff don't
  depend on who is registered or fed.

**8. A family that moves is owed what it was.**
- Proved: when a move takes the last of a household's people who haven't left, all its other members
  are chosen to go along. Nobody else is, and all of them have left. Moving a person changes only their
  household and their list of moves.
- Only tested: that those who are chosen are moved, their order in the reply, when there is room
  for them, and that the family is then owed the same days, rations and carry.

**9. There is always an admin.**
- Only tested: that an admin can remove anyone but themselves, that whoever is removed has no way in
  even after a restart, and that one is left when admins remove each other at once.

**10. No gram is made up twice or lost.**
- Proved, for one food: what its own stock supplies is never counted as unmet. A household's shortfall
  is its part of what is unmet, rounded up. That and its part of what was met add up to its whole ration.
  Each person gets their proportion of it to within a gram, and never more than their own ration.
- Proved: the shortfalls of a parcel's people add up to the parcel's. A top-up counts just those of a
  household's members who are short, once each and with the dates stored for them, and its ration is
  the sum of their shortfalls.
- Checked: an ordinary receipt shows the total that it adds to its people's shortfalls. A top-up's shows
  the total that they have after it, and its ration is the total that they had before. Nothing but a
  hand-over changes a shortfall, one grows only when a second ordinary parcel adds days to it, and a
  distribution's total moves with its people's.
- Only tested: exactly how much of a group's ration is unmet, that each parcel shows the right
  shortfall, that it's split by the rations as picked, who gets the spare grams, and that each
  person's part is stored for them, with the original's dates.

**11. A top-up changes no covered day and no earlier receipt.**
- Proved: handing over a top-up's parcel changes nobody's covered days. Rule 6 covers earlier parcels.
- Checked: nobody's covered days change while a top-up is open.
- Only tested: that data from before top-ups opens, and shows the same receipts.

**12. A household has one parcel in a distribution, and adding it changes no other.**
- Proved: a parcel is added only for a household that has none in that distribution, and every other
  stored parcel, collected or not, stays as it was.
- Only tested: a late parcel's exact amounts, the order of its refusals, and that it can join a
  distribution that the previous build opened.

**13. A group gives back only what rounding added, and never for a later group.**
- Proved: no parcel of an opening carries forward a whole package or more of a food, unless its group's
  carry alone overdraws the stock that the group was given.
- Only tested: that a group's parcels are the same as if no group came after it, and what happens to a
  household that ends with no parcel.

**14. A late household's share is in its parcel or carried forward.**
- Proved, for a food that its group has a ration of and that has no substitute: it's due at least its
  ration less its shortfall. Rule 3 covers carrying what isn't packed.
- Only tested: that it's due no more than that, foods that have substitutes, and when it's refused for
  lacking too much.

**15. A new departure replaces no last day.**
- Checked: no change both gives someone a last day who had none, and replaces someone's.
- Proved: last days count as mixed just when two of them differ and neither is the one given.
- Only tested: that the route then refuses, after its other refusals, and whom it points to.

The tests also compare long random histories with a plain ledger that has an entry for each person and
day, and works out each cut, substitute, carry and shortfall for itself.
