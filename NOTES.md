# Notes

[README.md](README.md) explains the terms that are used here.

## Rules that must always hold

1. Nobody gets two rations for one day, however they move between households.
2. Nobody loses a day: it stays uncovered until a parcel that counts it is handed over.
3. What rounding takes or adds is carried forward to the gram, even when a family splits. So is every
   gram of a late household's share that isn't in its parcel.
4. In a shortage, households in one priority group are cut by the same proportion before rounding.
   When a group gets any package, each of its households that is due something from the stock takes
   that cut, however small the household. In a top-up, they get the same proportion of their shortfalls.
5. A picking list never promises more packages than the warehouse has.
6. A household has at most one parcel in a distribution, which is handed over once. Nothing changes a
   receipt, and adding a parcel changes no other.
7. Staff can do only their own job, and strangers can see nothing.
8. A family that moves as a whole to an empty household of the same priority is owed just what it was
   owed before.
9. There is always an admin who can sign in, even if two remove each other at the same moment.
10. For each person, food and distribution, what it and its top-ups have met, plus the remaining
    shortfall, is exactly the ration that was picked. No gram is made up twice or lost, however
    people move, and a top-up never changes which days are covered.
11. At an opening, a group gives back only packages that rounding added, unless its carry alone
    overdraws its stock, and never for a later group.
12. A family's new departure never replaces a last day already on record.

## Other rules

People and staff
- Ids of households, people and foods have 1 to 40 small letters, digits or hyphens.
- Days change at midnight UTC. An arrival, a birth or a return can be dated tomorrow at the latest.
- The day of arrival and the last day here both earn a ration. For a move, someone has left once the
  last day of their latest stay is today or earlier.
- `mixed_departures` leaves aside anyone whose last day is already the one given, and counts having none
  as differing from having one. It comes after a departure's other refusals, and names the first on a tie.
- A household has at most 10,000 members, counting those who left. A move is refused whole if there
  isn't room for all who would go along.
- A move takes effect when it's recorded. The household that someone is in when a distribution opens
  collects for all their uncovered days, even those from before a move.
- A parcel stays as picked through a move, or a change of rations, priority or date of birth.
- A person can be removed only if they have had no ration and aren't in the open distribution.
- Correcting a newborn's birth to an earlier day adds no days, and a later one is refused.
- Even the admin who was made at startup can be removed. A removed account's tokens and password stop
  working at once, and a restart with the same settings doesn't bring it back.

Rations and stock
- There is one warehouse, and a distribution is for everyone.
- Age is in whole months. In a month that lacks their day of birth, people get older on its last day.
- A set of rations applies from its date until the next set. Nothing is owed for days before the
  first, whose date is fixed while a distribution is open and for good after the first hand-over.
- A food's package size can change only while none is in stock. Reserved stock can't be written off.

Distributions
- One is open at a time, and it must end less than 365 days from today.
- Opening one gets 409 `try_again` if foods, stock or rations changed, or a person was removed,
  while it was being planned.
- Missed days don't expire. They are owed at the next distribution, and take any cut that it has.
- A parcel covers its days even if it has none of some food, as when earlier groups took it all, or only
  a baby's parents' foods are in stock.
- A household that is due something from the stock, but ends with no package, gets an empty parcel
  if another of its group gets a package, with or without a shortage. It counts in `parcels`. Days that
  have no ration make no empty parcel.
- A household gets no parcel if its whole group gets no package, if nothing is left toward any of its
  rations, or if the last days of all its members are past. Its carry waits for its next parcel.
- `all_left` comes after a hand-over's other refusals, and applies to top-ups too. Anyone whose carry the
  parcel took over counts as on it. The parcel stays waiting and reserved.

Cuts and rounding
- Within a group, each food goes to its own ration first. Substitutes then make up what is missing,
  in the order listed, and foods that compete for one go in order of id. A substitute's own
  substitutes aren't used.
- A group's draw on a food is the sum of its households' due and carry. Those for which that is under
  half a package are added together first, and count as zero if their sum is negative. The few grams
  of a share that don't divide evenly among the households are added with them.
- A group gets the largest even share of its rations whose draw fits its stock, or none if none fits.
  The same goes for each substitute. Where advances set that limit, the share is the fewest grams
  that make everyone due as much. Carry is never cut itself.
- Each group is cut and rounded before the next. The next one's stock is the grams left after its
  draw, or the weight of the packages left if that is less.
- Packages are rounded to the nearest, and a half goes up. If a group would then need more than are
  left, its own households give back one each, starting with those that rounding favored most.
- A household's remainder is split evenly among the people on its receipt, and moves with them. The
  carry of someone who has left for good passes to their household. Food that they were given for days
  after they left isn't taken back.

Late parcels
- One is for the members' uncovered days up to the distribution's `through`, by today's priority and
  substitutes. A deferred household can be given one, and it's never empty.
- Someone is in a waiting parcel if their days or their carry are. Any other days of theirs stay
  uncovered, and once that parcel is handed over, they count like anyone else.
- Its group's cut of a food is the fraction of their ration that went unmet after substitutes, in the
  parcels of its priority, including collected and late ones. What the stock lacks of the rest is still
  due, in the ration's own food. Of a food that those parcels have no ration of, it gets what is free,
  and the rest is a shortfall.
- It counts in `total_packages`, and in the plan's `parcels` and `packages`, but not in the plan's
  `groups` or `deferred_households`.
- Refusals come in this order: 404 for no such distribution, 400 `no_such_household`, and 409 for
  `closed`, `is_top_up`, `already_has_parcel`, `rations_not_kept`, `nothing_to_distribute` if there would
  be no package, and `uneven_cut`, which weighs all foods together.

Shortfalls
- A parcel's shortfall of a food is its ration times the fraction of its group's ration that went
  unmet, rounded up to the gram. Substitutes count for the grams that they replace.
- At hand-over, it's split among the receipt's people in proportion to their own rations of that food,
  as picked, rounded down. Spare grams go one each, in order of id, to those with such a ration.
- Each person's shortfalls are kept by distribution. They follow the person, don't expire, and change
  only at a hand-over. If two parcels of one distribution leave someone short, those add up, and a
  top-up lists the dates of both.
- Shortfalls are shown oldest first, without zeros or settled entries. Of the replies that show a
  person, only `GET /people/:id` has them. Every reply that shows a distribution has its total.

Top-ups
- A distribution can be topped up repeatedly. A top-up takes the next number, shows the original's
  `through`, and goes by today's priorities, stock and substitutes.
- A household's ration in it is the remaining shortfall, from that distribution, of those who are its
  members now. Members who have left count in full.
- Those whose shortfall it counts share its carry. The other members keep their own, unless they have
  left for good.
- Handing over replaces those shortfalls with the top-up parcel's own, still under the original's number.
- Refusals come in this order: 400 for both or neither of `through` and `top_up_of`, 404 for no such
  distribution, and 409 for `is_top_up`, `already_open` and `nothing_to_distribute`. The first three
  also apply to a preview.
