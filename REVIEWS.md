# Reviews

## 2027-01-08, of commit 131a685

One bug was found. In the cases below, day 0 is today, the ration is 400 g of rice a day from day -90,
rice comes in 1,000 g packages, households have priority 1, and people are adults who came on day 0,
unless stated.

### Bug: a late family gets no rice because oil has run out, though its group gets no oil either

Input:
1. The ration also has 30 g of oil, in 900 g packages. Stock 500 of rice and 2 of oil.
2. `a` has four people who came on day -13. Open distribution 1 through day -1, hand over to `a`, and
   close it. `a` takes both packages of oil, and carries -240 g of it.
3. Open distribution 2 through day 29. Its whole picking list is 48 of rice for `a`. No oil is in stock
   or reserved, and 431 of rice are free.
4. Register `b` with three people, and send `POST /distributions/2/parcels` with `{"household":"b"}`.

Right answer: 201, with 36 of rice. The ticket refuses a household for lack of stock only if it would get
no package, and its case 4 feeds a late family when oil has run out. README.md adds a refusal for when
the free stock can't match the group's share, but the group gets no oil from the stock, so the shelf has
nothing to match. `b` does get 36 of rice if it's registered before step 3, or if `a` came on day -15
and so carries no oil.

What it did: 409 `uneven_cut`, "too little stock is free to match its group's share", before and after
`a` collects. `b` gets no food at all, though its days stay owed, while the same family at priority 99
gets 36 of rice. Once one package of oil is delivered, `b` is accepted, with 36 of rice and no oil.

It takes only a food that has run out, and a group whose rounding of it came out ahead last time, which
is ordinary after the first distribution. NOTES.md's "cut deeper than its group" can be read to allow the
refusal, since the receipt of `a` shows its 240 g advance as due. But its open question doesn't warn
that a food which nobody is given can keep late families from all the others.

### For the owner to decide

These follow NOTES.md, and each was seen. The first five come from its open question, since the ticket
works a late parcel out "for that household alone" and has no `uneven_cut`. In each of those five, `a` has
four people, a distribution is open through day 29, and late families have three unless stated.

1. **A small lack of one food refuses all food.** Add 5 g of salt a day, with five 100 g packages for the
   600 g that `a` needs, and 500 of rice. A late family gets 409 `uneven_cut`, but at priority 2 it gets
   36 of rice.
2. **A higher priority can get less.** Open with 24 of rice, and then add 500. A late family of priority
   1 gets 18, and one of priority 99 gets 36.
3. **One late family sets the cut for all that follow.** Open with 49 of rice. A late family of priority
   2 gets the last one. Add 500, and the next of priority 2 also gets 1, for 30 days, with 35,000 g left
   to a top-up. Its printed receipt still says that "Due" is what the stock allowed.
4. **A deferred baby can't be added when its food comes.** Under 60 months the ration is only blend, of
   which there is none. `a` also has a newborn, and `b`, which has only a newborn, is deferred. After 500 of
   blend come, adding `b` gets 409 `nothing_to_distribute`.
5. **A refusal can hang on grams that wouldn't be packed.** Open with 60 of rice. One person who came on
   day -1 needs 12,400 g, and gets 409 `uneven_cut`. With 61 they are accepted, and get 12.
6. **A baby born into a household that has a parcel waits for the next distribution.** Adding the household
   gets 409 `already_has_parcel`.
7. **A picking list's total can mix package sizes.** Once `a` has collected the last 48 of rice, change
   its packages to 5,000 g and restock. A late family gets 7, and `total_packages` says 55.

These limits, which README.md and NOTES.md give and earlier tickets settled, also behave as described:
- A departure that is recorded after the family has moved leaves that person's days uncollected until
  a registrar moves them, and a person can't be removed to correct a first day after their first ration.
- Four 25 kg sacks stay on the shelf while ten people get nothing. A parcel of salt alone covers a
  month. A lone shortfall of 400 g can't be topped up.
- A distribution from before top-ups takes no late parcel, and its cuts can't be made up.

### What else was tried, with no bug found

- 400 random histories of 250 steps on the built server, with moves, departures, returns, corrections,
  substitutes, top-ups, late parcels and kills. Covered days, carry, shortfalls, stock, even cuts and
  receipts all agreed with a separate tally.
- Sixty late parcels and then sixty hand-overs from 16 callers at once, a repeat with the same
  `idempotency-key` across a kill, each role and a stranger on the routes that change records, and data
  from both earlier builds.
- Dates in the years 0 and 9999, repeated ids, and bad numbers and page markers.
- A camp of 100,000 people, and a household of 10,000 with up to 150 foods or 400 sets of rations. No
  request took over 2 seconds. Moving 9,996 people at once who each carry 150 foods gets 413
  `over_memory`, which says to ask for less. With 20 foods it works.

Not tried: a real change of day, a damaged data file or a full disk, and the million people in README.md.
