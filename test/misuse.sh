#!/bin/sh
# Checks that a program which misuses a panel or an ArmedRail doesn't build, or else is stopped.
. test/lib/venue.sh
use_starter tool empty

check "an armed rail can't be forgotten"
write_program "$fire"
is_rejected_as not-finished

check "an armed rail can't be forgotten on one branch"
write_program "if panel.fireable_cues(1s).is_empty() { return }" "$disarm"
is_rejected_as not-finished

check "an armed rail can't be forgotten when a refusal leaves the function"
write_program "panel.fire(cue, 1s)" "$disarm"
is_rejected_as not-finished

check "an armed rail can't be handed to another panel"
write_program "var other = Panel.new(2, [[]])" "other.disarm(take armed, 1s)"
is_rejected_as unproved
log_has can_take_back

check "handing an armed rail to another panel with the same id stops the program"
write_program "var twin = Panel.new(1, [[]])" "twin.disarm(take armed, 1s)"
passes build
if tmp/main > "$work/log" 2>&1; then echo "ran to its end, with the rail armed"; exit 1; fi
log_has '^stopped: Requires'

for change in 'rail = 1' 'panel_id = 2'; do
  check "an armed rail can't be relabeled, by $change"
  write_program "var relabeled = take armed" "relabeled.$change" "panel.disarm(take relabeled, 1s)"
  is_rejected_as private-field
done

check "an armed rail can't be forged"
write_program "panel.disarm(firing_panel.ArmedRail { panel_id: 1, rail: 0 }, 1s)" "$disarm"
is_rejected_as private-field

check "an armed rail can't be copied"
write_program "panel.disarm(copy armed, 1s)" "$disarm"
is_rejected_as unmet-trait

check "an armed rail can't be taken apart in place of disarming"
write_program "firing_panel.ArmedRail { rail, .. } = take armed" 'Console.print("{rail}")'
is_rejected_as not-yours

check "a panel can't be copied"
write_program "var spare = copy panel" "spare.remove_key(1s)" "$disarm"
is_rejected_as unmet-trait

for change in 'id = 2' 'is_key_on = true' 'last_press = 1s' 'latest_time = none' 'rails.clear()' \
  'show.clock = 1s'; do
  check "a panel can't be changed except by a report, as by $change"
  write_program "panel.$change" "$disarm"
  is_rejected_as private-field
done

check "an igniter class can't be changed"
write_program "$disarm" "var class = IgniterClass.new(Microamps(5))" \
  "class.no_fire_current = Microamps(9)"
is_rejected_as private-field

check "a bare number, which could be in milliamps, isn't taken for a current"
write_program "$disarm" "no_fire = 200" "_ = IgniterClass.new(no_fire)"
is_rejected_as type-mismatch
