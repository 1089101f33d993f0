#!/bin/sh
# Builds and runs the README's firmware library and web page, under its ban, and checks that the
# limits that it gives for each are real.
set -e

readme=$PWD/README.md
ban=$(sed -n 's/^ *\(nobody may use .*\)/  \1/p' "$readme")
work=$(mktemp -d)
trap 'rm -rf "$work"' EXIT
mkdir "$work/package"
cp -R ./*.stet panel show "$work/package"

# Takes the project's folder, its starter and the first line for its limits.
new_project() {
  stet new "$work/$1" $2 > /dev/null
  cd "$work/$1"
  stet add ../package pyro/firing_panel > /dev/null
  stet add ../package other/firing_panel > /dev/null
  lines=$(printf '%s\n' "$3" "$ban") awk '/^limits/ { $0 = ENVIRON["lines"] } 1' package.stet > new
  mv new package.stet
}

# Writes the file that the README gives for a path.
copy_sample() {
  sed -n "\\|^\`\`\`stet file=$1\$|,/^\`\`\`\$/{/^\`\`\`/!p;}" "$readme" > "$1"
  [ -s "$1" ] || { echo "README.md has no $1"; exit 1; }
}

passes() {
  stet "$@" > stet.log 2>&1 || { cat stet.log; exit 1; }
}

# Takes the error's code, and then what to build.
is_rejected_as() {
  if stet build $2 > stet.log 2>&1; then echo "built, despite $1"; exit 1; fi
  grep -q "error: $1:" stet.log || { cat stet.log; exit 1; }
}

new_project firmware 'tool empty' limits

echo "a library can't keep a rail armed between its calls"
cat > src/rig.stet <<'END'
import pyro/firing_panel { ArmedRail, Panel }

pub type Rig { panel: Panel, held: List<ArmedRail> }

export fn Rig.new() -> Rig { Rig { panel: Panel.new(1, [[]]), held: [] } }

export fn Rig.arm(edit self, at: Duration) { @held.push(@panel.arm(0, at) catch _ { return }) }

export fn Rig.disarm(edit self, at: Duration) {
  if @held.pop() is some(armed) { @panel.disarm(take armed, at) }
}
END
is_rejected_as not-yours "src/rig.stet --lib c -o out"
rm src/rig.stet

echo "the README's library builds, and from C it arms, tests, fires and disarms"
copy_sample src/firmware.stet
for language in python rust c; do passes build src/firmware.stet --lib $language -o $language; done
cat > host.c <<'END'
#include "firmware.h"
#include <stdio.h>

static const firmware_Action actions[] = {
  {.kind = firmware_Action_key_on},
  {.kind = firmware_Action_arm, .arm = 0},
  {.kind = firmware_Action_disarm, .disarm = 0},
  {.kind = firmware_Action_check, .check = {0, 0}},
  {.kind = firmware_Action_arm, .arm = 0},
  {.kind = firmware_Action_check, .check = {0, 0}},
  {.kind = firmware_Action_fire, .fire = {0, 0}},
  {.kind = firmware_Action_press},
  {.kind = firmware_Action_fire, .fire = {0, 0}},
  {.kind = firmware_Action_disarm, .disarm = 0},
};
static size_t taken = 0;

firmware_EventOrNone firmware_Hardware_next_event(void) {
  if (taken == sizeof actions / sizeof *actions) return (firmware_EventOrNone){.is_some = false};
  firmware_Event event = {.action = actions[taken], .at = taken * 1000000};
  taken++;
  return (firmware_EventOrNone){.is_some = true, .value = event};
}

firmware_Continuity firmware_Hardware_measure(const firmware_CueId *cue, int64_t microamps) {
  printf("%zu: test at %d\n", taken, (int)microamps);
  return firmware_Continuity_passed;
}

void firmware_Hardware_light(const firmware_CueId *cue) { printf("%zu: light\n", taken); }

void firmware_Hardware_show_refusal(firmware_Str reason) {
  printf("%zu: %.*s\n", taken, (int)reason.size, reason.data);
}

int main(void) { firmware_run_panel(); }
END
cc -iquote c host.c c/firmware_rt.c c/libfirmware.a -pthread -o host
./host > run.log
diff - run.log <<'END'
4: the rail isn't armed
6: test at 40000
7: the dead-man switch hasn't been pressed in the last two seconds
9: light
END

new_project simulator web 'limits site'

echo "the README's page builds, and it arms, tests, fires and disarms"
copy_sample site/src/app.stet
cat > site/src/app.tests <<'END'
import test_tabs { BrowserTab, css, open_tab, wait }

fn after(tab: BrowserTab, button: Str) -> Text {
  tab.click(button)
  tab.texts(css("p")).join("\n")
}

test "the page shows the panel after each report" with test_tabs {
  tab = open_tab("/")
  expect after(tab, "arm") == "rail disarmed, cue untested, refused: the key is off"
  tab.click("key_on")
  expect after(tab, "arm") == "rail armed, cue untested"
  expect after(tab, "disarm") == "rail disarmed, cue untested"
  tab.click("arm")
  expect after(tab, "pass_test") == "rail armed, cue passed"
  tab.click("press")
  wait(2s)
  expect after(tab, "fire").starts_with("rail armed, cue passed, refused: the dead-man")
  tab.click("press")
  expect after(tab, "fire") == "rail fired, cue fired"
  expect after(tab, "disarm") == "rail fired, cue fired"
}
END
passes build
passes test

echo "the ban covers a page, with either copy"
for copy in pyro/firing_panel other/firing_panel; do
  copy_sample site/src/app.stet
  sed "s|pyro/firing_panel|$copy|; s/panel.fire(/panel.fire_despite_failed_test(/" \
    site/src/app.stet > new
  mv new site/src/app.stet
  is_rejected_as over-limits
  grep -q "error: .*$copy.*Panel.fire_despite_failed_test" stet.log || { cat stet.log; exit 1; }
done

for kept in 'Panel.new(1, [])' 'List<ArmedRail>()'; do
  echo "a page can't keep $kept between events"
  copy_sample site/src/app.stet
  echo "var kept = $kept" >> site/src/app.stet
  is_rejected_as view
done
