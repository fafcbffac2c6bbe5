# Notes

## Open questions

The spec leaves these open. Each says what the service does until the owner decides otherwise.

1. **Who collects for the days before a move?** The household that the person is in when a
   distribution opens. The food follows the person, so a household that empties strands nothing.
2. **What if someone moves after their parcel is picked?** The parcel stays as picked, and they
   are expected to take their share along. Its days are not issued to them again.
3. **How do priority groups share short stock?** Group 1 is served in full, then group 2, and so
   on. So a later group can get none of a food, and its days still count as covered if its parcel
   has anything else in it.
4. **Is a shortage cut made up later?** No. Only rounding carries forward.
5. **Do missed days expire?** No. A household that misses a distribution is owed those days at
   the next one, where they count toward its share of any shortage.
6. **Is there more than one site?** No. There is one warehouse, and a distribution is for everyone.
7. **Does old carry come before priority?** It can. When none of one food is left for a later group,
   a household of it that gets a parcel of other foods may also get a package that rounding owes
   it. An earlier group then carries that package forward. The alternative is to make it wait.

## Rules that must always hold

1. Nobody gets two rations for one day, however they move between households.
2. Nobody loses a day: it stays uncovered until a parcel that counts it is handed over.
3. What rounding takes or adds is carried forward to the gram, even when a family splits.
4. In a shortage, households in one priority group are cut by the same proportion before rounding.
5. A picking list never promises more packages than the warehouse has.
6. A parcel is handed over once, and its receipt never changes.
7. Staff can do only their own job, and strangers can see nothing.

## Other rules

People
- Ids of households, people and foods have 1 to 40 small letters, digits or hyphens.
- Days change at midnight UTC. An arrival, a birth or a return can be dated tomorrow at the latest.
- The day of arrival and the last day here both earn a ration. Recording a departure again corrects it.
- A move takes effect when it's recorded. A household has at most 10,000 members, counting those who left.
- A person can be removed only if they have had no ration and aren't in the open distribution.
- Food that was given in advance to someone who then leaves isn't taken back.
- Any member of staff can read all records but the staff list. An admin can't remove an admin.

Rations and stock
- Age is in whole months. In a month that lacks their day of birth, people get older on its last day.
- A set of rations applies from its date until the next set. Nothing is owed for days before the
  first, whose date is fixed while a distribution is open and for good after the first hand-over.
- A change of rations, priority or date of birth doesn't alter a parcel that is already picked.
- A food's package size can change only while none is in stock. Reserved stock can't be written off.

Distributions
- One is open at a time, and it must end less than 365 days from today. To include people who arrived
  since it opened, close it and open another.
- Opening one gets 409 `try_again` if foods, stock or rations changed, or a person was removed,
  while it was being planned.
- Within a group, each food goes to its own ration first. Substitutes then make up what is missing,
  in the order listed, and foods that compete for one go in order of id. A substitute's own
  substitutes aren't used.
- A group's carry is settled from the stock before its rations are cut, and is never cut itself.
- Packages are rounded to the nearest, and a half goes up. If that needs more than the stock,
  households give back one each, starting with those that rounding favored most.
- A household's remainder is split evenly among the people on its receipt, and moves with them.
  The carry of someone who has left for good passes to their household.
- A household gets no parcel if it would be empty, if nothing is left toward any of its rations, or
  if all its members have left. Its days stay uncovered, and its carry waits for its next parcel.
