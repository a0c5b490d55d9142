// Sorts a list of integers in less memory than the list itself would take.

pub module

import ./plan

pub type LowBits = plan.LowBits

pub type Plan = plan.Plan
pub type PlanError = plan.PlanError
