// Coarsens and removes a record's fields on separate schedules, respecting holds, restarted clocks
// and copies derived from the expiring values.

pub module

import ./src/fields
import ./src/history
import ./src/holds
import ./src/limits
import ./src/policy
import ./src/problems

pub type Policy = policy.Policy
pub type Field = fields.Field
pub type Stage = fields.Stage
pub type Limit = limits.Limit
pub type InvalidPolicy = problems.InvalidPolicy
pub type PolicyProblem = problems.PolicyProblem

pub type Event = history.Event
pub type Hold = holds.Hold

// A day is always 24 hours, whatever the time zone.
pub fn days(count: Int) -> Duration { 24h * count }
