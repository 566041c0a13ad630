# Reviews

## 2027-01-07, at d98b92e
**Tried.** `plan` and `next` matched a new model, written from README.md's rules after reading the
code, on 20,000 random trusts partway through a letting, with `residents_first` on and off. That
model then played 60,000 lettings with refusals, latecomers, withdrawals and moves, which found
bug 1. I also tried odd numbers, dates, ids and nulls, a leap birthday, files that were cut short,
doubled, linked or piped in, a full disk, ties from a library caller, and 5,000 homes with 10,000
households. Nothing panicked, and the times were within README.md's.

Below, the date is 2027-01-06, a home has one bedroom and costs 500, and a household is one adult
who can pay 500 and has waited since 2020, unless a year is given. All are listed in the order given.

### Bugs
1. **A withdrawn offer doesn't count as never recorded, and can cost another household its home.**
   - Input: A is vacant and B isn't, and both have `hoist`. Lee lives in B and has accepted A. Kay,
     an applicant, has accepted B. Roy (2026), an applicant, needs `hoist`.
   - The program: `next` prints `Withdraw A from Lee: greater need`, `Withdraw B from Kay: not free`
     and `Chain 1: offer A to Roy`. Two accepted offers go, and one household is housed. Remove only
     Kay's `offer`, as step 6 of README.md says to, and Lee's withdrawal is gone: Lee keeps A, `next`
     prints `Chain 1: offer B to Roy`, and two are housed.
   - The right answer: the same plan both times, since README.md says that a withdrawn offer "counts
     as never recorded". Without Kay's offer, Lee keeps A. As it is, staff who run `next` "after each
     change" house different people according to which withdrawal they deal with first.
   - The first answer does follow README.md's "first in the plan", so its two rules clash here. The
     plan was only the same for certain when all the listed offers were removed together.
2. **Minor: records are refused for mistakes that aren't listed,** against rule 9 in NOTES.md.
   - `"declined": ["A", "A"]`, or `"access_needs": ["hoist", "hoist"]`, exits with 1 and `appears
     twice`. Only a repeated *field* is listed as a mistake.
   - An id that ends in an invisible right-to-left mark, `"כהן\u200f"`, exits with 1 and `must be one
     line of text that isn't blank`, which it is.
   - The right answer: a plan, or else a listed mistake with a message that's true.

### For the owner to decide
Each of these follows the written rules, and could hurt someone. I saw each in the program.
1. **One household can cancel any number of accepted offers, and be given none of those homes.**
   Lee has yet to answer on the vacant A, and would free B, which has `hoist`. In three later chains,
   a resident has accepted a vacancy, and an applicant with no access need has accepted the hoist
   home that it frees. Roy joins the list and needs `hoist`. He's planned for B, but `next` withdraws
   all three hoist homes and holds them for him. With 500 such chains it withdraws 500. Had Lee said
   yes first, it would withdraw none. Should one home be enough, or should these only be held?
2. **A free adapted home is offered to nobody while a household that needs it waits on another
   move.** A and C are vacant, and B and D have `hoist`. Lee (2018) lives in B, Kay lives in D and has
   accepted C, and Roy (2026) needs `hoist`. Roy is planned for B, which depends on Lee, and `next`
   says `nobody to offer D to`.
3. **"Simply make it again" doesn't always apply.** Add Ann (2018), an applicant with no access need,
   to the last ticket's case 8. B is withdrawn from Kay for `greater need`, and is offered to Ann.
   Remove only Zed's offer, and Kay keeps B.
4. **A household with an access need can go without, though both could be housed.** A has `hoist` and
   `wheelchair`, B has `hoist`, and both are vacant. Roy needs `hoist`, Sam needs `wheelchair`, and
   Ann needs neither. Roy gets A, Ann gets B, and Sam gets nothing. Listing B first houses Sam.
5. **One home can go to two households if it's typed twice,** once with a no-break space, as text
   pasted from a web page may have. `next` offers what looks like `4 Alder` to both Lee and Kay.
6. **A recorded offer that jumped the queue stands with no warning,** as for Kay (2026) ahead of Lee
   (2010). So does one that's typed under the wrong household.
7. **With no `max_spare_bedrooms`,** one adult gets a four-bedroom house ahead of a household that
   needs all four and has waited a year less.
8. **A birth year such as 0198 is accepted.** Nothing limits an age, so a child's mistyped year would
   count them as an adult.
