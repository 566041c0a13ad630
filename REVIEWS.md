# Reviews

## 2027-01-07, at d98b92e
**Tried.** `plan` and `next` matched a new model, written from README.md's rules after reading the
code, on 20,000 random trusts partway through a letting, with `residents_first` on and off. That
model then played 60,000 lettings with refusals, latecomers, withdrawals and moves, which found
bug 1. I also tried odd numbers, dates, ids and nulls, a leap birthday, files that were cut short,
doubled, linked or piped in, a full disk, ties from a library caller, and 5,000 homes with 10,000
households. Nothing panicked, and the times were within README.md's.

Below, the date is 2027-01-06, a home has one bedroom and costs 500, and a household is one adult
who can pay 500 and has waited since 2020, unless a year is given. All are listed in the order given.

### Bugs
1. **A withdrawn offer doesn't count as never recorded, and can cost another household its home.**
   - Input: A is vacant and B isn't, and both have `hoist`. Lee lives in B and has accepted A. Kay,
     an applicant, has accepted B. Roy (2026), an applicant, needs `hoist`.
   - The program: `next` prints `Withdraw A from Lee: greater need`, `Withdraw B from Kay: not free`
     and `Chain 1: offer A to Roy`. Two accepted offers go, and one household is housed. Remove only
     Kay's `offer`, as step 6 of README.md says to, and Lee's withdrawal is gone: Lee keeps A, `next`
     prints `Chain 1: offer B to Roy`, and two are housed.
   - The right answer: the same plan both times, since README.md says that a withdrawn offer "counts
     as never recorded". Without Kay's offer, Lee keeps A. As it is, staff who run `next` "after each
     change" house different people according to which withdrawal they deal with first.
   - The first answer does follow README.md's "first in the plan", so its two rules clash here. The
     plan was only the same for certain when all the listed offers were removed together.
2. **Minor: records are refused for mistakes that aren't listed,** against rule 9 in NOTES.md.
   - `"declined": ["A", "A"]`, or `"access_needs": ["hoist", "hoist"]`, exits with 1 and `appears
     twice`. Only a repeated *field* is listed as a mistake.
   - An id that ends in an invisible right-to-left mark, `"כהן\u200f"`, exits with 1 and `must be one
     line of text that isn't blank`, which it is.
   - The right answer: a plan, or else a listed mistake with a message that's true.

### For the owner to decide
Each of these follows the written rules, and could hurt someone. I saw each in the program.
1. **One household can cancel any number of accepted offers, and be given none of those homes.**
   Lee has yet to answer on the vacant A, and would free B, which has `hoist`. In three later chains,
   a resident has accepted a vacancy, and an applicant with no access need has accepted the hoist
   home that it frees. Roy joins the list and needs `hoist`. He's planned for B, but `next` withdraws
   all three hoist homes and holds them for him. With 500 such chains it withdraws 500. Had Lee said
   yes first, it would withdraw none. Should one home be enough, or should these only be held?
2. **A free adapted home is offered to nobody while a household that needs it waits on another
   move.** A and C are vacant, and B and D have `hoist`. Lee (2018) lives in B, Kay lives in D and has
   accepted C, and Roy (2026) needs `hoist`. Roy is planned for B, which depends on Lee, and `next`
   says `nobody to offer D to`.
3. **"Simply make it again" doesn't always apply.** Add Ann (2018), an applicant with no access need,
   to the last ticket's case 8. B is withdrawn from Kay for `greater need`, and is offered to Ann.
   Remove only Zed's offer, and Kay keeps B.
4. **A household with an access need can go without, though both could be housed.** A has `hoist` and
   `wheelchair`, B has `hoist`, and both are vacant. Roy needs `hoist`, Sam needs `wheelchair`, and
   Ann needs neither. Roy gets A, Ann gets B, and Sam gets nothing. Listing B first houses Sam.
5. **One home can go to two households if it's typed twice,** once with a no-break space, as text
   pasted from a web page may have. `next` offers what looks like `4 Alder` to both Lee and Kay.
6. **A recorded offer that jumped the queue stands with no warning,** as for Kay (2026) ahead of Lee
   (2010). So does one that's typed under the wrong household.
7. **With no `max_spare_bedrooms`,** one adult gets a four-bedroom house ahead of a household that
   needs all four and has waited a year less.
8. **A birth year such as 0198 is accepted.** Nothing limits an age, so a child's mistyped year would
   count them as an adult.

## 2027-01-07, second review, at f8d2bb3
**I found no new bug.** The code hasn't changed since the review above, so its two are still open.

**Tried,** where that review didn't look:
- Bedrooms. `needs` matched a full search on 40,000 households of up to 11, with varied sharing rules
  and birthdays beside the plan's date and 29 February.
- Whole lettings. I played 20,000 through the built command by README.md's steps, with refusals and
  several moves in a day. No offer, yes or move caused a withdrawal, no hold stuck, no vacancy was
  left with an eligible household waiting, and no fallback cancelled another's recorded offer.
- About 100 odd forms of money, dates, lists, names and file encodings, and odd command lines. Each
  was read rightly or refused, except that a second `--on` silently replaces the first.
- The library from another project. A caller can't forge or edit a `Register`, and made-up chains
  gave no panic.
- Withdrawals for greater need in a very large trust. With 10,000 households and a chain through
  4,000 homes, 10 take 4 seconds, 100 take 35, and 1,000 take six minutes. That's far past README.md's
  figures for 1,000, but it does say that each plans again. With 2,000 households and a chain
  through 500 homes, 20 take 0.1 seconds, so I don't count it as a bug.

### For the owner to decide
Each of these follows the written rules, and could hurt someone. I saw each in the program. The
defaults are as above, and `any_sex_under` is 10 and `same_sex_under` is 16 unless others are given.
1. **The longest wait can lose a free home to the shortest, and end with nothing.** A and C are vacant
   with two bedrooms, and `max_spare_bedrooms` is 0. Lee and Kay each need two. Lee lives in B and
   has yet to answer on A. Kay lives in D and has accepted C. Roy (2010) and Zed (2026) are
   applicants. Roy is planned for B, so `next` says `offer D to Zed`. Once that's recorded and Lee
   says no, Zed keeps D and Roy has no offer. Under `residents_first`, a resident Roy loses D to the
   applicant in the same way. Should a home that's really free go to the first in line?
2. **A birthday before moving day cancels a whole accepted chain.** Lee lives in B, with a son born
   on 2017-01-07 and a younger daughter, and has accepted the two-bedroom A. Kay has accepted B, and
   Roy has accepted Kay's home. On 2027-01-06 `next` says `all accepted`, with no warning. A day later
   it withdraws all three offers. Should offers be made by the ages on moving day?
3. **One no can cancel an accepted offer in another chain,** with nobody new on the list. A and B are
   vacant and have `hoist`, and B has two bedrooms. Roy needs `hoist`, and Kay needs two bedrooms.
   `next` asks to offer A to Roy and B to Kay. Kay accepts, and then Roy declines A. `next` withdraws
   B from Kay, offers it to Roy, and has `nobody to offer A to`. README.md only says that a refusal
   cancels the rest of its own chain.
4. **Nothing checks the sharing ages.** If they're swapped, as `any_sex_under` 16 and `same_sex_under`
   10, a boy of 15 shares with a girl of 14, and the family is offered a home that's a bedroom short.
   With `same_sex_under` 100, as a trust might set to let adult sisters share, a man of 46 shares with
   a boy of 5.
5. **A household that's typed twice can be offered two homes,** as `Núñez` and `NÚÑEZ`, or with its
   accents encoded in two ways, while the next household gets none. A member typed twice, once with
   a space at the end, adds a bedroom to the need.
6. **A printed fallback can be one that `next` would withdraw at once.** A and B are vacant and have
   `hoist`. Roy and Sam need it, and Ann doesn't. `plan` gives A to Roy, with Ann as its fallback. If
   Roy says no before Sam's offer is recorded, and staff turn to Ann, `next` prints
   `Withdraw A from Ann: greater need`. README.md says to ask `next`, but the table doesn't.
7. **Ids with commas run together in a hold.** `hold G for Smith, Jo, Lee, Al` names two households.
