// The interlock rules of a fireworks firing panel: key, arm, continuity test, fire.

pub module
