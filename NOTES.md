# Notes

## Open questions

The spec leaves these open. Each says what the service does until the owner decides otherwise.

1. **Who collects for the days before a move?** The household that the person is in when a
   distribution opens. The food follows the person. If a family moves on without a member who has
   left, that member's days and carry wait in the old household until they are moved too.
2. **What if someone moves after their parcel is picked?** The parcel stays as picked, and they
   are expected to take their share along. Its days are not issued to them again.
3. **How do priority groups share short stock?** Group 1 is served in full, then group 2, and so
   on. So a later group can get none of a food, and its days still count as covered if its parcel
   has anything else in it. So do a baby's days, when only its parents' foods are in stock.
4. **Is a shortage cut made up later?** No. Only rounding carries forward.
5. **Do missed days expire?** No. A household that misses a distribution is owed those days at
   the next one, where they count toward its share of any shortage.
6. **Is there more than one site?** No. There is one warehouse, and a distribution is for everyone.
7. **Does old carry come before priority?** It can. When none of one food is left for a later group,
   a household of it that gets a parcel of other foods may also get a package that rounding owes
   it. An earlier group then carries that package forward. The alternative is to make it wait.
8. **What if all that a household is due rounds to no package?** It gets no parcel, carries nothing
   and keeps its days, which take the cut of a later distribution. So at a sixth of rations, a family
   of five can have its days covered by a sixth, while a single person in its group later gets all
   of theirs. And four 25 kg sacks stay on the shelf if ten households are each due 10 kg. The
   alternatives are an empty parcel that covers the days and carries the grams, or a least fraction
   below which no days count as covered.
9. **Can a wrong day of arrival, birth or return be put right?** Only by removing the person and
   registering them again, before their first ration. Correcting a newborn's birth to ten days
   earlier doesn't add those days, and a later date is refused. The alternative is to owe days from
   before a person's last covered one, which needs a change to how covered days are stored.
10. **Who removes an admin who has left?** Nobody can, not even an admin added at startup, so they
    keep full access. The alternative is to let admins remove each other, or to rank one highest.
11. **How long are parcels kept?** For good, and in memory, even those that lapsed. Reopening daily
    for 100,000 people adds about 3.6 GB a year. The alternative is to drop lapsed ones.
12. **Is carry in one food ever settled in another?** No. Grams of a food that is never stocked
    again stay on record. The alternative is to convert them at its substitute's rate.

## Rules that must always hold

1. Nobody gets two rations for one day, however they move between households.
2. Nobody loses a day: it stays uncovered until a parcel that counts it is handed over.
3. What rounding takes or adds is carried forward to the gram, even when a family splits.
4. In a shortage, households in one priority group are cut by the same proportion before rounding.
5. A picking list never promises more packages than the warehouse has.
6. A parcel is handed over once, and its receipt never changes.
7. Staff can do only their own job, and strangers can see nothing.

## Other rules

People
- Ids of households, people and foods have 1 to 40 small letters, digits or hyphens.
- Days change at midnight UTC. An arrival, a birth or a return can be dated tomorrow at the latest.
- The day of arrival and the last day here both earn a ration. Recording a departure again corrects it.
- A move takes effect when it's recorded. A household has at most 10,000 members, counting those who left.
- A person can be removed only if they have had no ration and aren't in the open distribution.
- Food that was given in advance to someone who then leaves isn't taken back.
- Any member of staff can read all records but the staff list.

Rations and stock
- Age is in whole months. In a month that lacks their day of birth, people get older on its last day.
- A set of rations applies from its date until the next set. Nothing is owed for days before the
  first, whose date is fixed while a distribution is open and for good after the first hand-over.
- A change of rations, priority or date of birth doesn't alter a parcel that is already picked.
- A food's package size can change only while none is in stock. Reserved stock can't be written off.

Distributions
- One is open at a time, and it must end less than 365 days from today. To include people who arrived
  since it opened, close it and open another.
- Opening one gets 409 `try_again` if foods, stock or rations changed, or a person was removed,
  while it was being planned.
- Within a group, each food goes to its own ration first. Substitutes then make up what is missing,
  in the order listed, and foods that compete for one go in order of id. A substitute's own
  substitutes aren't used.
- A group's carry is settled from the stock before its rations are cut, and is never cut itself.
- Packages are rounded to the nearest, and a half goes up. If that needs more than the stock,
  households give back one each, starting with those that rounding favored most.
- A household's remainder is split evenly among the people on its receipt, and moves with them.
  The carry of someone who has left for good passes to their household.
- A household gets no parcel if it would be empty, if nothing is left toward any of its rations, or
  if all its members have left. Its days stay uncovered, and its carry waits for its next parcel.
