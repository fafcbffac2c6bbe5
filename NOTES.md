# Notes

## Open questions

The spec leaves these open. Each says what the service does until the owner decides otherwise.

1. **Who collects for the days before a move?** The household that the person is in when a
   distribution opens. The food follows the person, so a household that empties strands nothing.
2. **What if someone moves after their parcel is picked?** The parcel stays as picked, and they
   are expected to take their share along. Its days are not issued to them again.
3. **How do priority groups share short stock?** Group 1 is served in full, then group 2, and so
   on. So a later group can get none of a food.
4. **Is a shortage cut made up later?** No. Only rounding carries forward.
5. **Do missed days expire?** No. A household that misses a distribution is owed those days at
   the next one.

## Rules that must always hold

1. Nobody gets two rations for one day, however they move between households.
2. Nobody loses a day: it stays uncovered until a parcel that counts it is handed over.
3. What rounding takes or adds is carried forward to the gram, even when a family splits.
4. In a shortage, households in one priority group are cut by the same proportion before rounding.
5. A picking list never promises more packages than the warehouse has.
6. A parcel is handed over once, and its receipt never changes.
7. Staff can do only their own job, and strangers can see nothing.
