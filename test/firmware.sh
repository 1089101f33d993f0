#!/bin/sh
# Builds README.md's firmware library under its ban and runs it from C, and checks that the limit
# that it gives for firmware is real.
. test/lib/venue.sh
use_starter tool empty

check "a library can't keep a rail armed between its calls"
set_limits "$limits_line" "$ban"
cat > src/rig.stet <<'END'
import pyro/firing_panel { ArmedRail, Panel }

pub type Rig { panel: Panel, held: List<ArmedRail> }

export fn Rig.new() -> Rig { Rig { panel: Panel.new(1, [[]]), held: [] } }

export fn Rig.arm(edit self, at: Duration) { @held.push(@panel.arm(0, at) catch _ { return }) }

export fn Rig.disarm(edit self, at: Duration) {
  if @held.pop() is some(armed) { @panel.disarm(take armed, at) }
}
END
is_rejected_as not-yours src/rig.stet --lib c -o out

check "the README's library builds, and from C it arms, tests, fires and disarms"
set_limits "$limits_line" "$ban"
copy_sample src/firmware.stet
for language in python rust c; do passes build src/firmware.stet --lib $language -o $language; done
cat > host.c <<'END'
#include "firmware.h"
#include <stdio.h>

static const firmware_Action actions[] = {
  {.kind = firmware_Action_key_on},
  {.kind = firmware_Action_arm, .arm = 0},
  {.kind = firmware_Action_disarm, .disarm = 0},
  {.kind = firmware_Action_check, .check = {0, 0}},
  {.kind = firmware_Action_arm, .arm = 0},
  {.kind = firmware_Action_check, .check = {0, 0}},
  {.kind = firmware_Action_fire, .fire = {0, 0}},
  {.kind = firmware_Action_press},
  {.kind = firmware_Action_fire, .fire = {0, 0}},
  {.kind = firmware_Action_disarm, .disarm = 0},
};
static size_t taken = 0;

firmware_EventOrNone firmware_Hardware_next_event(void) {
  if (taken == sizeof actions / sizeof *actions) return (firmware_EventOrNone){.is_some = false};
  firmware_Event event = {.action = actions[taken], .at = taken * 1000000};
  taken++;
  return (firmware_EventOrNone){.is_some = true, .value = event};
}

firmware_Continuity firmware_Hardware_measure(const firmware_CueId *cue, int64_t microamps) {
  printf("%zu: test at %d\n", taken, (int)microamps);
  return firmware_Continuity_passed;
}

void firmware_Hardware_light(const firmware_CueId *cue) { printf("%zu: light\n", taken); }

void firmware_Hardware_show_refusal(firmware_Str reason) {
  printf("%zu: %.*s\n", taken, (int)reason.size, reason.data);
}

int main(void) { firmware_run_panel(); }
END
cc -iquote c host.c c/firmware_rt.c c/libfirmware.a -pthread -o host
./host > run.log
diff - run.log <<'END'
4: the rail isn't armed
6: test at 40000
7: the dead-man switch hasn't been pressed in the last two seconds
9: light
END
