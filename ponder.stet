// Learns how quickly an interruptible computation improves, and decides at each checkpoint whether
// a better answer is likely to repay the extra wait.

pub module

import ./src/scale

pub type Scale = scale.Scale
pub type Level = scale.Level
pub type QualityError = scale.QualityError
