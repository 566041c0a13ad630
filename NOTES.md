# Notes

## Open questions
None.

## Rules that always hold
The words are README.md's.

1. No home goes to two households, and no household is given two homes.
2. No resident gives up a home without receiving one, and nobody is offered a home that someone
   will still be living in.
3. Every offer, first or fallback, meets the household's bedroom, access and affordability needs.
4. An adapted home goes to an eligible household that needs it before any other, and to a greater
   need before a lesser one. It only passes over an eligible household of greater need if that
   household has a sure offer of its own, or has one earlier in the same chain, or the plan holds
   the home for it. A recorded offer only stands if every such household has a sure offer.
5. Nobody without an offer is passed over for a household of lower priority, unless that one has a
   standing offer of the home, and no home stays empty while an eligible household has no offer.
   `next` only asks for an offer when every eligible household of higher priority has a sure offer,
   and only says `nobody` when every eligible household has one.
6. Being a resident only gives priority if `residents_first` is true, and then only between
   households of equal access need. There it outranks any waiting date.
7. Turning to a fallback cancels nobody else's move. It only takes a household from another chain
   to keep rule 4, and the home that it was offered there then has to be offered again.
8. Holds never wait on each other in a circle. A hold lasts while the offer that it waits for is
   held.
9. Every recorded offer is either in the plan as recorded, or listed as withdrawn with its reason.
   None is listed for `greater need` if it could be put back.
10. When nothing is listed as withdrawn, recording an offer that `next` asks for, or a yes to a
    standing one, withdraws nothing and changes no first offer.
11. Everyone has a bed, and nobody shares a bedroom against the trust's rules. Whatever those are,
    nobody under 16 shares with anyone who's 21 or over on the plan's date. A household's bedroom
    need is the fewest that allows this.
12. Records are refused for the mistakes that README.md lists, and for no others.

## Other rules
- Of several mistakes, one that's found as the file is read is named first. Then come the sharing
  ages, the homes, and each household in the order listed.
- Of two ids that are alike, the refusal names the later one, as it was typed.
- Members' names are compared exactly, so `Di` and `di` are two people.
- A member whose sex isn't given shares only under `any_sex_under`, or with a partner.
- Someone born on 29 February is a year older on 1 March, in a year that has no such day.
- An expected baby is counted by giving it the plan's date as its birth date, and a studio is listed
  with one bedroom.
- `"accepted": false` means that there's no answer yet. It isn't a no.
- Two offers of one home are a mistake even if one of them would be withdrawn. An offer of a home
  that the household has declined, or lives in, is no mistake, and is withdrawn.
- Of the offers that could be withdrawn for greater need, "the first in the plan" is the first that
  `plan` would print: by chain, and then by link.
- An offer is put back together with the later offers that fell only because it did, or not at all.
  So it stays withdrawn if one of those would pass over a greater need. A later offer that was
  itself withdrawn for greater need doesn't return with it, and is looked at afterward.
- A listed resident is taken to want any home that it's eligible for, even one like its own.
- Nobody passes up a home so that more are housed. Each home goes by priority alone, and swaps with
  no vacancy aren't looked for.
- Ids are printed without quotes, so those with commas run together in a hold's list.
- If `--on` is given twice, the last one counts.
