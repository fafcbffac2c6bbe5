# Reviews

## 2027-01-08, of commit 131a685

One bug was found. In the cases below, day 0 is today, the ration is 400 g of rice a day from day -90,
rice comes in 1,000 g packages, households have priority 1, and people are adults who came on day 0,
unless stated.

### Bug: a late family gets no rice because oil has run out, though its group gets no oil either

Input:
1. The ration also has 30 g of oil, in 900 g packages. Stock 500 of rice and 2 of oil.
2. `a` has four people who came on day -13. Open distribution 1 through day -1, hand over to `a`, and
   close it. `a` takes both packages of oil, and carries -240 g of it.
3. Open distribution 2 through day 29. Its whole picking list is 48 of rice for `a`. No oil is in stock
   or reserved, and 431 of rice are free.
4. Register `b` with three people, and send `POST /distributions/2/parcels` with `{"household":"b"}`.

Right answer: 201, with 36 of rice. The ticket refuses a household for lack of stock only if it would get
no package, and its case 4 feeds a late family when oil has run out. README.md adds a refusal for when
the free stock can't match the group's share, but the group gets no oil from the stock, so the shelf has
nothing to match. `b` does get 36 of rice if it's registered before step 3, or if `a` came on day -15
and so carries no oil.

What it did: 409 `uneven_cut`, "too little stock is free to match its group's share", before and after
`a` collects. `b` gets no food at all, though its days stay owed, while the same family at priority 99
gets 36 of rice. Once one package of oil is delivered, `b` is accepted, with 36 of rice and no oil.

It takes only a food that has run out, and a group whose rounding of it came out ahead last time, which
is ordinary after the first distribution. NOTES.md's "cut deeper than its group" can be read to allow the
refusal, since the receipt of `a` shows its 240 g advance as due. But its open question doesn't warn
that a food which nobody is given can keep late families from all the others.

### For the owner to decide

These follow NOTES.md, and each was seen. The first five come from its open question, since the ticket
works a late parcel out "for that household alone" and has no `uneven_cut`. In each of those five, `a` has
four people, a distribution is open through day 29, and late families have three unless stated.

1. **A small lack of one food refuses all food.** Add 5 g of salt a day, with five 100 g packages for the
   600 g that `a` needs, and 500 of rice. A late family gets 409 `uneven_cut`, but at priority 2 it gets
   36 of rice.
2. **A higher priority can get less.** Open with 24 of rice, and then add 500. A late family of priority
   1 gets 18, and one of priority 99 gets 36.
3. **One late family sets the cut for all that follow.** Open with 49 of rice. A late family of priority
   2 gets the last one. Add 500, and the next of priority 2 also gets 1, for 30 days, with 35,000 g left
   to a top-up. Its printed receipt still says that "Due" is what the stock allowed.
4. **A deferred baby can't be added when its food comes.** Under 60 months the ration is only blend, of
   which there is none. `a` also has a newborn, and `b`, which has only a newborn, is deferred. After 500 of
   blend come, adding `b` gets 409 `nothing_to_distribute`.
5. **A refusal can hang on grams that wouldn't be packed.** Open with 60 of rice. One person who came on
   day -1 needs 12,400 g, and gets 409 `uneven_cut`. With 61 they are accepted, and get 12.
6. **A baby born into a household that has a parcel waits for the next distribution.** Adding the household
   gets 409 `already_has_parcel`.
7. **A picking list's total can mix package sizes.** Once `a` has collected the last 48 of rice, change
   its packages to 5,000 g and restock. A late family gets 7, and `total_packages` says 55.

These limits, which README.md and NOTES.md give and earlier tickets settled, also behave as described:
- A departure that is recorded after the family has moved leaves that person's days uncollected until
  a registrar moves them, and a person can't be removed to correct a first day after their first ration.
- Four 25 kg sacks stay on the shelf while ten people get nothing. A parcel of salt alone covers a
  month. A lone shortfall of 400 g can't be topped up.
- A distribution from before top-ups takes no late parcel, and its cuts can't be made up.

### What else was tried, with no bug found

- 400 random histories of 250 steps on the built server, with moves, departures, returns, corrections,
  substitutes, top-ups, late parcels and kills. Covered days, carry, shortfalls, stock, even cuts and
  receipts all agreed with a separate tally.
- Sixty late parcels and then sixty hand-overs from 16 callers at once, a repeat with the same
  `idempotency-key` across a kill, each role and a stranger on the routes that change records, and data
  from both earlier builds.
- Dates in the years 0 and 9999, repeated ids, and bad numbers and page markers.
- A camp of 100,000 people, and a household of 10,000 with up to 150 foods or 400 sets of rations. No
  request took over 2 seconds. Moving 9,996 people at once who each carry 150 foods gets 413
  `over_memory`, which says to ask for less. With 20 foods it works.

Not tried: a real change of day, a damaged data file or a full disk, and the million people in README.md.

## 2027-01-08, second review, of commit 4b0b065

One more bug was found. The code hasn't changed since the review above, so its bug is still there too.
The cases below have the same defaults, but rice comes in 25,000 g sacks unless stated.

### Bug: priority 1 loses food to priority 2, with no shortfall, when its neighbors have had an advance

Input:
1. Stock 10 sacks. `a0` to `a9` each have one person, who came on day -33. Open distribution 1 through
   day -1, hand over to all, and close it. Each takes a sack, and carries -11,800 g.
2. Stock 2 sacks. Register `b` with nine people, and `c` with nine at priority 2.
3. Open distribution 2 through day 13, hand over to all, and close it.
4. Stock 100 sacks, and top up distribution 2.

Right answer: in step 3, `b` gets both sacks, and `c` keeps its days. NOTES.md says "group 1 in full, then
group 2", and `b` alone needs 50,400 g of the 50,000 in stock. The exception for old carry is for a later
household that rounding owes a package, and `c` has no carry. `b` does get both if `c` isn't registered,
or if `a0` to `a9`, who get no sack either way, have priority 3.

What it did: `b` and `c` get one sack each. The plan shows group 1 supplied in full, and group 2 supplied
all 50,000 g as well. The receipt of `b` covers the 14 days, with 50,400 g due, 25,400 carried forward and
`short_grams` 0. So in step 4, `c` gets a second sack and `b` gets nothing. No gram is lost, but `b` has
half rations, and gets the rest only with a parcel for later days.

It happens when stock is short, and some households' advances are more than their next ration. Other ways
that it showed:
- **Priority 2 gets everything.** In step 2, stock 1 sack and give `b` eight people. Through day 6, `c` gets
  the sack, and all of group 1 is deferred, though the plan shows it supplied in full.
- **In plain monthly distributions.** Rice is plentiful, in 1,000 g packages, and the ration also has 30 g
  of oil, in 5,000 g cans, of which there are 20. Twenty single people who came on day -90 collect through
  days -61, -31 and -1. Stock one more can, and register `b` with five people, and `c` with six at
  priority 2. Through day 29, `c` gets the can. `b` gets no oil and is short 0, and after 50 cans come, a
  top-up gets 409 `nothing_to_distribute`.
- **One group isn't cut in proportion,** as SPEC.md asks. After step 1, change rice to 1,000 g packages, and
  stock 18. `b` has ten people and `c` three, both at priority 1, so through day 6 they need 36,400 g.
  They should get 14 and 4, and be short of the rest, as they are if `a0` to `a9` have priority 3. Instead
  `b` gets 18, and `c` an empty parcel that covers its week and says that the stock allowed all 8,400 g.
  Nobody has a shortfall, so a top-up gets 409 after 500 more come.

NOTES.md's rules for settling a group's carry and giving packages back can be read to allow these. But
each is a real shortage that the plan shows group 1 not to have, and the package that it loses is one that
it needed, and not one that rounding added.

### For the owner to decide

These follow NOTES.md, and each was seen.

1. **Carry that is too small to pack can keep 1,200 kg on the shelf.** Stock 53 sacks. A hundred single
   people and a family of ten came on day -30, and collect through day -1. The family takes 5, and each of
   the others carries 12,000 g. With 48 sacks left, opening through day 29 gets 409 `nothing_to_distribute`,
   though each single person is owed 24,000 g and the family 115,000. It takes 50 sacks to open one.
2. **Rounding alone can give priority 2 all of a food.** Stock 2 sacks. `a` has one person who came on day
   -3, and `b` and `c` have two each, at priority 2. Through day 29, `b` and `c` get the sacks, and `a` is
   deferred. If the ration also has salt, `a` has its 33 days covered by salt alone, with no shortfall to top up.
3. **A group that gets no sack still keeps them from the next.** With 4 sacks, nine single people at priority
   1 and a family of eight at priority 2, opening through day 29 gets 409 `nothing_to_distribute`.
4. **A family's departure brings back a member who left earlier.** `a-0` came on day -80, and left on day
   -70. Record a last day of day 5 for the whole household, `a-0` included. That counts as a correction,
   so `a-0` is owed 75 more days, and the first date is gone from their record.
5. **A return that is recorded by mistake can't be undone.** The departure before it can no longer be
   corrected either, and gets 409 `before_arrival`. Removing the person works only before their first ration.
6. **Nobody can look up who handed a parcel over once they are removed.** A receipt has only the account's
   id, and `GET /staff` no longer lists it.
7. **After a kill, a data file that has lost its end can still open.** With its last 600 bytes of data cut
   off, the server starts, and two collected parcels are waiting again. Only a line in the log warns of it.
   After a clean stop, the same cut is refused.

### What else was tried, with no bug found

- Each data file removed, and each that holds data cut short or given a flipped bit, after a kill and after
  a clean stop. Apart from case 7, it either opened with every hand-over or refused to start.
- A second server on the same folder, and a folder reached through a link. Files that are replaced or
  removed while in use make the next hand-over get 503. If the whole folder is swapped for a copy, it's
  accepted, but isn't in the copy, which a restart then opens.
- A write that the disk refuses, by a limit on file size, gets 507 and saves nothing, and its retry works.
  When memory fills, an opening gets 503, and the data still opens under the same limit.
- Midnight with a distribution open, a restart 40 days on, and the clock set back, all by shifting the
  built server's clock.
- A million people with six foods, through 133,000 hand-overs, a late parcel, a kill, a top-up and a
  second distribution. Each opening and the restart took under 5 seconds, and memory peaked at 1.8 GB.
- Odd staff names and passwords, other spellings of an admin's own id, reusing the startup admin's name,
  repeated or unknown JSON fields, and repeats of a request whose reply is too large to keep.

Not tried: a disk that is really full, and a loss of power. README.md's section on proofs wasn't checked again.
