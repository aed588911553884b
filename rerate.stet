// Rerates an employer when one of its claims closes or a recovery arrives.

pub module

must only panic explicitly

import ./ledger
import ./losses
import ./modifier
import ./revision

pub type Cents = losses.Cents
pub type Claim = losses.Claim
pub type ClaimId = losses.ClaimId
pub type Valuation = losses.Valuation

pub type Credibility = modifier.Credibility
pub type ExpectedLosses = modifier.ExpectedLosses
pub type Modifier = modifier.Modifier

pub type EmployerId = revision.EmployerId
pub type Event = revision.Event
pub type Rating = revision.Rating
pub type Revision = revision.Revision
pub type RevisionNumber = revision.RevisionNumber
pub type Trigger = revision.Trigger
pub type TriggerId = revision.TriggerId
pub type Window = revision.Window

pub type Ledger = ledger.Ledger
