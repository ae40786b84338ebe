// Selects a citizens' panel by lot, so that it meets quotas and the volunteers' chances are as even
// as those quotas allow.

pub module

import ./src/lottery
import ./src/pool

pub type Volunteer = pool.Volunteer
pub type Quota = pool.Quota
pub type Pool = pool.Pool
pub type InputError = pool.InputError

pub type Lottery = lottery.Lottery
pub type Numbers = lottery.Numbers
pub type Panel = lottery.Panel
pub type Reason = lottery.Reason
pub type DrawError = lottery.DrawError
