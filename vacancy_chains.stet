// Offers a community land trust's vacant homes, and follows the chain of moves from each.
//
// Build `Records` in code or from JSON, check them into a `Register`, and call `plan`.
pub module

import ./src/bedrooms
import ./src/chains
import ./src/mistakes
import ./src/names
import ./src/records
import ./src/register
import ./src/steps

// What staff supply.
pub type Records = records.Records
pub type Home = records.Home
pub type Household = records.Household
pub type RecordedOffer = records.RecordedOffer
pub type Adaptation = records.Adaptation
pub type Person = bedrooms.Person
pub type Sex = bedrooms.Sex
pub type SharingRules = bedrooms.SharingRules

// Values that have limits. Make one from unchecked input with `of`, as in `Name.of(text)`.
pub type Name = names.Name
pub type Years = bedrooms.Years
pub type Money = records.Money
pub type BedroomCount = records.BedroomCount
pub type SpareBedrooms = records.SpareBedrooms
pub type Members = records.Members

// The checked records with each household's needs, or the mistake that was found in them.
pub type Register = register.Register
pub type Entry = register.Entry
pub type Bedroom = bedrooms.Bedroom
pub type Problem = mistakes.Problem

// The moves.
pub type Chain = chains.Chain
pub type Link = chains.Link
pub type Status = chains.Status
pub type Step = steps.Step
pub type Hold = steps.Hold

// The recorded offers that don't stand.
pub type Withdrawal = chains.Withdrawal
pub type Reason = chains.Reason

// Returns a chain for each vacant home, in the order that the homes are listed.
pub fn plan(trust: Register) -> List<Chain> {
  // So all that's proved of the planner holds for callers too.
  claim result == chains.plan(trust)
  claim terminates
  claim never panics

  chains.plan(trust)
}

// Returns the recorded offers that `plan(trust)` didn't keep, given the chains that it returned.
// They come in the order that the households are listed.
pub fn withdrawals(trust: Register, planned: [Chain]) -> List<Withdrawal> {
  claim result == chains.withdrawals(trust, planned)
  claim terminates
  claim never panics

  chains.withdrawals(trust, planned)
}

// Returns what staff should do next in one of a plan's chains.
pub fn next_step(chain: Chain) -> Step {
  claim result == steps.next_step(chain)
  claim terminates
  claim never panics

  steps.next_step(chain)
}
