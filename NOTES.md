# Notes

## Open questions
- **Should a hold last while the offer that it waits for is itself held?** README.md ends a hold
  once the moves before that offer are going ahead, as the owner asked. But say G is held for Sam,
  whose own offer F is held for Roy. If staff give G away and Roy's chain then breaks, planning
  again gives F to Roy, and Sam has neither. Waiting for F's hold to end too would avoid that, and
  can't go in a circle.

## Rules that always hold
1. No home goes to two households, and no household is given two homes.
2. No resident gives up a home without receiving one, and nobody is offered a home that someone
   will still be living in.
3. Every offer, first or fallback, meets the household's bedroom, access and affordability needs.
4. An adapted home goes to an eligible household that needs it before any other, and to a greater
   need before a lesser one. It only passes over an eligible household of greater need if that
   household has a sure offer of its own, or the plan holds the home for it.
5. Nobody without an offer is passed over for a household of lower priority, and no home stays empty
   while an eligible household has no offer.
6. Turning to a fallback cancels nobody else's move. It only takes a household from another chain
   to keep rule 4, and the home that it was offered there then has to be offered again.
7. Everyone has a bed, and nobody shares a bedroom against the trust's rules. A household's bedroom
   need is the fewest that allows this.
8. Holds never wait on each other in a circle.
9. Records are refused for the mistakes that README.md and this page list, and for no others.

## Other rules
- One mistake in the records refuses them all, and only the first is reported. An unknown or
  repeated field is a mistake, and so is a `lives_in` or `declined` home that isn't listed.
- Members of a household need different names, which are compared exactly.
- Of two ids that are alike, the refusal names the later one, as it was typed.
- A home can't be vacant and lived in, or be lived in by two listed households.
- A birth or waiting date after the plan's date is refused as a slip. To count an expected baby,
  give it the plan's date.
- Someone born on 29 February is a year older on 1 March, in a year that has no such day.
- A member whose sex isn't given shares only under `any_sex_under`, or with a partner. Someone with
  a partner shares with nobody else.
- Money has at most two decimal places. A home has at least one bedroom, so a studio counts as one.
- A listed resident is taken to want any home that it's eligible for, even one like its own.
- Residents and applicants share one list, so an applicant who has waited longest ends a chain that
  a resident would have continued. There are no bands for urgency.
- An ordinary home's fallback never comes from another chain, however long a household there has
  waited and however unsure its offer is. So planning again may not choose the fallback.
- A household may stand by for several homes, though it can take only one.
- Nobody passes up a home so that more are housed. Each home goes by priority alone, and swaps with
  no vacancy aren't looked for.
- Spare bedrooms have no limit unless `max_spare_bedrooms` gives one. Without it, one person who has
  waited longest gets a four-bedroom house ahead of a family that needs it.
