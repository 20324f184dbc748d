// Coarsens and removes a record's fields on separate schedules, respecting holds, restarted clocks
// and copies derived from the expiring values.

pub module

import ./src/fields
import ./src/history
import ./src/holds
import ./src/limits
import ./src/policy
import ./src/problems
import ./src/records

pub type Policy = policy.Policy
pub type Field = fields.Field
pub type Stage = fields.Stage
pub type Limit = limits.Limit
pub type Source = fields.Source
pub type InvalidPolicy = problems.InvalidPolicy
pub type PolicyProblem = problems.PolicyProblem

pub type Record<Value: Owned> = records.Record<Value>
pub type Kept<Value: Owned> = records.Kept<Value>
pub type Event = history.Event
pub type Hold = holds.Hold
pub type InvalidRecord = problems.InvalidRecord
pub type RecordProblem = problems.RecordProblem
pub type CannotStore = problems.CannotStore
pub type StoreProblem = problems.StoreProblem

pub type Plan = policy.Plan
pub type Reduction = policy.Reduction

// A day is always 24 hours, whatever the time zone.
pub fn days(count: Int) -> Duration { 24h * count }
