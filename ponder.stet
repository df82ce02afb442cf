// Learns how quickly an interruptible computation improves, and decides at each checkpoint whether
// a better answer is likely to repay the extra wait.

pub module

import ./src/profile
import ./src/scale

pub type Scale = scale.Scale
pub type Level = scale.Level
pub type QualityError = scale.QualityError

pub type Profile = profile.Profile
pub type Checkpoint = profile.Checkpoint
pub type Move = profile.Move
pub type OutOfOrder = profile.OutOfOrder
