// The interlock rules of a fireworks firing panel: key, arm, continuity test, fire.

pub module

must not panic

import ./igniter

pub type Microamps = igniter.Microamps
pub type IgniterClass = igniter.IgniterClass
pub type NoSafeTestCurrent = igniter.NoSafeTestCurrent
