# Notes

## Rules that must always hold

1. Nobody gets two rations for one day, however they move between households.
2. Nobody loses a day: it stays uncovered until a parcel that counts it is handed over.
3. What rounding takes or adds is carried forward to the gram, even when a family splits.
4. In a shortage, households in one priority group are cut by the same proportion before rounding.
   When a group gets any package, each of its households that is due something from the stock takes
   that cut, however small the household. In a top-up, they get the same proportion of their shortfalls.
5. A picking list never promises more packages than the warehouse has.
6. A parcel is handed over once, and its receipt never changes.
7. Staff can do only their own job, and strangers can see nothing.
8. A family that moves as a whole to an empty household of the same priority is owed just what it was
   owed before.
9. There is always an admin who can sign in, even if two remove each other at the same moment.
10. For each person, food and distribution, what it and its top-ups have met, plus the remaining
    shortfall, is exactly the ration that was picked. No gram is made up twice or lost, however
    people move.
11. A top-up never changes which days are covered, or any earlier receipt.
12. A household has at most one parcel in a distribution, and adding one never changes another parcel
    or any receipt.
13. At an opening, a group gives back only packages that rounding added, unless its carry alone
    overdraws its stock, and never for a later group.
14. Every gram of a late household's share is in its parcel or carried forward.
15. A family's new departure never replaces a last day already on record.

## Other rules

People
- Ids of households, people and foods have 1 to 40 small letters, digits or hyphens.
- Days change at midnight UTC. An arrival, a birth or a return can be dated tomorrow at the latest.
- The day of arrival and the last day here both earn a ration. Recording a departure again corrects it.
- Leaving aside anyone whose last day is already the one given, the people named in a departure must
  all have the same last day for their latest stay, or all have none. Otherwise it gets 409
  `mixed_departures`, after its other refusals. Its `field` is the one of them with the earliest last
  day, or the first on a tie.
- A move takes effect when it's recorded. A household has at most 10,000 members, counting those who left.
- Food follows the person. The household that they are in when a distribution opens collects for all
  their uncovered days, even those from before a move.
- When a move takes out of a household the last of its people who haven't left, those who have left go
  along, or the whole move is refused if there isn't room for all. Here someone has left if the last
  day of their latest stay is today or earlier. Nothing else takes anyone along.
- A parcel stays as picked if someone in it moves. They take their share along, and its days aren't
  issued to them again.
- A person can be removed only if they have had no ration and aren't in the open distribution.
- A wrong first day is put right only by removing the person and registering them again, before
  their first ration. Correcting a newborn's birth to an earlier day adds no days, and a later one
  is refused.
- Food that was given in advance to someone who then leaves isn't taken back.

Staff
- Any member of staff can read all records but the staff list.
- Any admin may remove any other, even the one made at startup. Their tokens and password stop working
  at once, and a restart with the same settings doesn't bring them back.

Rations and stock
- There is one warehouse, and a distribution is for everyone.
- Age is in whole months. In a month that lacks their day of birth, people get older on its last day.
- A set of rations applies from its date until the next set. Nothing is owed for days before the
  first, whose date is fixed while a distribution is open and for good after the first hand-over.
- A change of rations, priority or date of birth doesn't alter a parcel that is already picked.
- A food's package size can change only while none is in stock. Reserved stock can't be written off.

Distributions
- One is open at a time, and it must end less than 365 days from today. People who join a household
  that already has a parcel in it wait for the next.
- Opening one gets 409 `try_again` if foods, stock or rations changed, or a person was removed,
  while it was being planned.
- Missed days don't expire. They are owed at the next distribution, and take any cut that it has.
- Groups are served in order: group 1 in full, then group 2, and so on. So a later group can get none
  of a food, and its parcels still cover their days. A baby's days are covered too when only its
  parents' foods are in stock.
- A shortage cut is made up only by a top-up, and never by an ordinary distribution.
- Within a group, each food goes to its own ration first. Substitutes then make up what is missing,
  in the order listed, and foods that compete for one go in order of id. A substitute's own
  substitutes aren't used.
- A group's draw on a food is the sum of its households' due and carry. Those for which that is under
  half a package are added together first, and count as zero if their sum is negative. The few grams
  of a share that don't divide evenly among the households are added with them.
- A group gets the largest even share of its rations whose draw fits its stock, or none if none fits.
  The same goes for each substitute. Where advances set that limit, the share is the fewest grams
  that make everyone due as much. Carry is never cut itself.
- Each group is cut and rounded before the next. The next one's stock is the grams left after its
  draw, or the weight of the packages left if that is less.
- Carry stays in its own food, even one that is never stocked again.
- Packages are rounded to the nearest, and a half goes up. If a group would then need more than are
  left, its own households give back one each, starting with those that rounding favored most. So old
  carry never comes before priority.
- A household's remainder is split evenly among the people on its receipt, and moves with them.
  The carry of someone who has left for good passes to their household.
- A household that is due something from the stock, but ends with no package, gets an empty parcel
  if another of its group gets a package, with or without a shortage. It counts in `parcels`, and is
  handed over or lapses like any other. Days that have no ration make no empty parcel.
- A household gets no parcel if its whole group gets no package, if nothing is left toward any of its
  rations, or if the last days of all its members are past. Its days stay uncovered, and its carry
  waits for its next parcel.
- A hand-over gets 409 `all_left`, after its other refusals, if the last days of everyone on the parcel
  and of all its household's present members are before today. That goes for top-ups too, and anyone
  whose carry the parcel took over counts as on it. It stays waiting and reserved.
- Parcels are kept for good, even those that lapsed.

Late parcels
- A manager can add a parcel to an open, ordinary distribution for any household that has none in it,
  even one that was deferred.
- It's for the members' uncovered days up to the distribution's `through`, by the rations that it opened
  with. It uses the stock that isn't reserved, and today's priority and substitutes. It's never empty.
- It leaves out anyone whose days or carry are in a parcel that is still waiting (rules 1 to 3). Any
  other days of theirs stay uncovered. Once that parcel is handed over, they count like anyone else.
- If the distribution's parcels of the same priority have a ration of a food, the same fraction of its
  own goes unmet, counting substitutes (rule 4). That includes collected parcels and other late ones.
  Whatever the free stock and substitutes can't supply of the rest is still due, in the ration's own
  food. It's carried forward, and isn't a shortfall.
- Of a food that those parcels have no ration of, it gets what is free, and the rest is a shortfall.
- It counts in `total_packages`, and in the plan's `parcels` and `packages`. The plan's `groups` and
  `deferred_households` stay as at the opening.
- Refusals come in this order: 404 for no such distribution, 400 `no_such_household`, and 409 for
  `closed`, `is_top_up`, `already_has_parcel`, `rations_not_kept` if it was opened before top-ups
  existed, `nothing_to_distribute` if there would be no package, and `uneven_cut` if the grams that
  are lacking are over half of all that it's due, all foods together. That names each lacking food.

Shortfalls
- A parcel's shortfall of a food is its ration times the fraction of its group's ration that went
  unmet, rounded up to the gram. Substitutes count for the grams that they replace. Rounding to
  packages is only carry.
- At hand-over, it's split among the receipt's people in proportion to their own rations of that food,
  as picked, rounded down. Spare grams go one each, in order of id, to those with such a ration.
- Each person's shortfalls are kept by distribution. They follow the person, and don't expire. A
  lapsed parcel leaves none. If two parcels of one distribution leave someone short, those add up,
  and a top-up lists the dates of both.
- Shortfalls are shown oldest first, without zeros or settled entries. Of the replies that show a
  person, only `GET /people/:id` has them. Every reply that shows a distribution has its total.

Top-ups
- A top-up names an ordinary distribution, which can be topped up repeatedly. It takes the next
  number, shows the original's `through` and covers no days.
- A household's ration in it is the remaining shortfall, from that distribution, of those who are its
  members now. Members who have left count in full.
- Those whose shortfall it counts are the people on its receipt, and share its carry. The other members
  keep their own carry, unless they have left for good.
- Otherwise it works like any distribution, with today's priorities, stock and substitutes.
- Handing over replaces those shortfalls with the top-up parcel's own, still under the original's
  number. A lapsed or deferred household keeps its shortfalls.
- Refusals come in this order: 400 for both or neither of `through` and `top_up_of`, 404 for no such
  distribution, and 409 for `is_top_up`, `already_open` and `nothing_to_distribute`. The first three
  also apply to a preview.
