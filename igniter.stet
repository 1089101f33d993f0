// Igniter classes, and the current at which each is tested.

must not panic

// An electric current. It's distinct so that a count of milliamps can't be passed by accident.
pub type Microamps = distinct Int

// A test uses this fraction of the no-fire current, which leaves room for error in the hardware.
const safety_factor = 5
const max_test_microamps = 50_000

// The no-fire current is the most that the maker guarantees won't light an igniter of this class.
pub type IgniterClass { pub readonly no_fire_current: Microamps }
  where Int(no_fire_current) >= safety_factor

// A fifth of this no-fire current is less than a microamp, so there's no current to test with.
pub data NoSafeTestCurrent { no_fire_current: Microamps }

NoSafeTestCurrent is Shown {
  fn text(self) -> Text {
    "a no-fire current of {Int(@no_fire_current)} microamps is too low for a continuity test"
  }
}

pub fn IgniterClass.new(no_fire_current: Microamps) -> IgniterClass fails NoSafeTestCurrent {
  claim fails == (Int(no_fire_current) < 5)
  claim if succeeds { result.no_fire_current == no_fire_current }

  if Int(no_fire_current) < safety_factor { fail NoSafeTestCurrent { no_fire_current } }
  IgniterClass { no_fire_current }
}

pub fn IgniterClass.test_current(self) -> Microamps {
  claim Int(result) == min(Int(@no_fire_current) / 5, 50_000)

  // A test can't light the igniter, and does pass some current through it.
  claim 0 < Int(result) < Int(@no_fire_current)

  Microamps(min(Int(@no_fire_current) / safety_factor, max_test_microamps))
}
