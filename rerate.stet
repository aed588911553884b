// Rerates an employer when one of its claims closes or a recovery arrives.

pub module

must only panic explicitly

import ./losses
import ./modifier

pub type Cents = losses.Cents
pub type Claim = losses.Claim
pub type ClaimId = losses.ClaimId
pub type Valuation = losses.Valuation

pub type Credibility = modifier.Credibility
pub type ExpectedLosses = modifier.ExpectedLosses
pub type Modifier = modifier.Modifier
