#!/bin/sh
# Adds the package to a venue's project, and checks which of its programs can be built.
set -e

readme=$PWD/README.md
example_show=$PWD/demo/scripted_show.stet
work=$(mktemp -d)
trap 'rm -rf "$work"' EXIT
mkdir "$work/package"
cp -R ./*.stet panel show "$work/package"
stet new "$work/venue" tool empty > /dev/null
cd "$work/venue"
stet add ../package pyro/firing_panel > /dev/null
stet add ../package other/firing_panel > /dev/null
copy=pyro/firing_panel
cp package.stet ../starter.stet

# Writes a program that arms a rail, fails its cue's test and then runs the given lines.
program() {
  cat > src/main.stet <<END
import $copy { CueId, IgniterClass, Microamps, Panel }

fn main() {
  cue = CueId { rail: 0, position: 0 }
  var panel = Panel.new(1, [[IgniterClass.new(Microamps(200_000))]])
  panel.turn_key_on(0s)
  panel.press_dead_man(0s)
  armed = panel.arm(0, 0s)
  panel.record_test(cue, :failed, 0s) catch e { panic("{e}") }
$(printf '  %s\n' "$@")
  Console.print("{panel.rail_state(0) else panic("no rail")}")
}
END
}

builds() {
  stet build > build.log 2>&1 || { cat build.log; exit 1; }
}

prints() {
  builds
  output=$(tmp/main)
  [ "$output" = "$1" ] || { echo "expected $1, and got $output"; exit 1; }
}

# Takes the error's code, and then what to build if it isn't the main program.
is_rejected_as() {
  if stet build $2 > build.log 2>&1; then echo "built, despite $1"; exit 1; fi
  grep -q "error: $1:" build.log || { cat build.log; exit 1; }
}

disarm='panel.disarm(take armed, 1s)'
fire='panel.fire(cue, 1s) catch _ {}'
fire_anyway='panel.fire_despite_failed_test(cue, 1s) catch _ {}'

echo "with no ban, the marked function fires a failed cue"
program "$fire_anyway" "$disarm"
prints fired

# Takes the file that calls the marked function, and then what to build, as above.
is_banned() {
  is_rejected_as over-limits "$2"
  grep -q "^$1:.* error: over-limits: .*$copy.*Panel.fire_despite_failed_test" build.log \
    || { cat build.log; exit 1; }
}

# Checks that package.stet's ban rejects the marked function, and nothing else.
ban_works() {
  program "$fire_anyway" "$disarm"
  is_banned src/main.stet
  program "$fire" "$disarm"
  prints disarmed
}

# Writes the starter's package.stet, with the given lines in place of its block's first line.
limits() {
  lines=$(printf '%s\n' "$@") awk '/^limits/ { $0 = ENVIRON["lines"] } 1' ../starter.stet > package.stet
}

first_line=$(sed -n 's/^    \(limits.*\)/\1/p' "$readme")
ban=$(sed -n 's/^ *\(nobody may use .*\)/  \1/p' "$readme")

echo "the README's ban works in the block that stet new wrote"
limits "limits src/main.stet" "$ban"
ban_works

echo "so does a ban that names the marked function, for that one copy"
limits "limits src/main.stet" "  nobody may use $copy.Panel.fire_despite_failed_test"
ban_works

echo "the README's ban works in a project that had no block"
{ grep -E '^(stet|package) ' ../starter.stet; printf 'limits\n%s\n' "$ban"; } > package.stet
ban_works

# Checks that the README's block keeps every kind of caller from the marked function of $copy.
ban_covers_copy() {
  echo "the README's block covers $copy in the main program"
  limits "$first_line" "$ban"
  ban_works

  echo "and in a second program"
  mkdir src/second
  program "$fire_anyway" "$disarm"
  mv src/main.stet src/second
  program "$fire" "$disarm"
  is_banned src/second/main.stet src/second/main.stet
  rm -r src/second

  echo "and in a library that's built for firmware"
  cat > src/firmware.stet <<END
import $copy { CueId, Panel }

export fn force(rail: Int, position: Int) {
  cue = CueId { rail, position }
  var panel = Panel.new(1, [])
  $fire_anyway
}
END
  is_banned src/firmware.stet "src/firmware.stet --lib c -o ../firmware"
  rm src/firmware.stet

  mkdir helper
  cat > helper/helper.stet <<END
pub module

import $copy { CueId, Panel }

pub fn force(edit panel: Panel, cue: CueId) uses Panel.fire_despite_failed_test {
  $fire_anyway
}
END
  program "helper.force(edit panel, cue)" "$disarm"
  { echo "import helper"; cat src/main.stet; } > main.new
  mv main.new src/main.stet
  entry='folder helper restricted'
  grant="  may use firing_panel.Panel.fire_despite_failed_test"

  echo "another package can call the marked function only if it's granted that"
  { cat ../starter.stet; echo "$entry"; } > package.stet
  is_rejected_as package-not-granted
  echo "$grant" >> package.stet
  prints fired

  echo "and the ban covers it even then"
  limits "$first_line" "$ban"
  printf '%s\n' "$entry" "$grant" >> package.stet
  is_banned '.*'
  rm -r helper
}

# The README's own name is last, since the rest of this script uses it.
for copy in other/firing_panel pyro/firing_panel; do ban_covers_copy; done

# Writes a program that has another opt-out, and then the given line.
program_with_any_path() {
  program 'Console.print("{system.any_path("cues")}")' "$1" "$disarm"
  { echo "import system"; cat src/main.stet; } > main.new
  mv main.new src/main.stet
}

echo "the README's ban forbids other opt-outs too"
limits "$first_line" "$ban"
program_with_any_path "$fire"
is_rejected_as over-limits
grep -q "error: .*system.any_path" build.log || { cat build.log; exit 1; }

echo "the README's line allows one of those, and not the marked function"
limits "$first_line" "$ban" "$(sed -n 's/.*`\(only src.main may use [^`]*\)`.*/  \1/p' "$readme")"
prints "$(printf 'cues\ndisarmed')"
program_with_any_path "$fire_anyway"
is_banned src/main.stet
limits "limits src/main.stet" "$ban"

echo "the README's example runs under the ban, and is proved not to panic"
{ echo "must not panic"; sed -n '/^```stet$/,/^```$/{/^```/!p;}' "$readme"; } > src/main.stet
stet prove > prove.log 2>&1 || { cat prove.log; exit 1; }
prints "$(printf 'testing at 40000 microamps\nfire')"

echo "the example show runs under the ban too"
sed 's|^import firing_panel|import pyro/firing_panel|' "$example_show" > src/main.stet
builds
tmp/main > run.log
[ "$(grep -c FIRED run.log)" = 3 ] || { cat run.log; exit 1; }

echo "an armed rail can't be forgotten"
program "$fire"
is_rejected_as not-finished

echo "nor on one branch"
program "if panel.fireable_cues(1s).is_empty() { return }" "$disarm"
is_rejected_as not-finished

echo "nor when a refusal leaves the function"
program "panel.fire(cue, 1s)" "$disarm"
is_rejected_as not-finished

echo "an armed rail can't be handed to another panel"
program "var other = Panel.new(2, [[]])" "other.disarm(take armed, 1s)"
is_rejected_as unproved
grep -q can_take_back build.log

echo "nor to one with the same id, which stops the program"
program "var twin = Panel.new(1, [[]])" "twin.disarm(take armed, 1s)"
builds
if tmp/main > run.log 2>&1; then echo "ran to its end, with the rail armed"; exit 1; fi
grep -q "^stopped: Requires" run.log || { cat run.log; exit 1; }

echo "a panel can't be copied"
program "var spare = copy panel" "spare.remove_key(1s)" "$disarm"
is_rejected_as unmet-trait

for change in 'rail = 1' 'panel_id = 2'; do
  echo "an armed rail can't be relabeled, by $change"
  program "var relabeled = take armed" "relabeled.$change" "panel.disarm(take relabeled, 1s)"
  is_rejected_as private-field
done

echo "an armed rail can't be forged"
program "panel.disarm(firing_panel.ArmedRail { panel_id: 1, rail: 0 }, 1s)" "$disarm"
is_rejected_as private-field

echo "nor copied"
program "panel.disarm(copy armed, 1s)" "$disarm"
is_rejected_as unmet-trait

echo "nor taken apart in place of disarming"
program "firing_panel.ArmedRail { rail, .. } = take armed" 'Console.print("{rail}")'
is_rejected_as not-yours

for change in 'id = 2' 'is_key_on = true' 'last_press = 1s' 'latest_time = none' 'rails.clear()' \
  'show.clock = 1s'; do
  echo "a panel can't be changed except by a report, as by $change"
  program "panel.$change" "$disarm"
  is_rejected_as private-field
done

echo "an igniter class can't be changed"
program "$disarm" "var class = IgniterClass.new(Microamps(5))" "class.no_fire_current = Microamps(9)"
is_rejected_as private-field

echo "a bare number, which could be in milliamps, isn't taken for a current"
program "$disarm" "no_fire = 200" "_ = IgniterClass.new(no_fire)"
is_rejected_as type-mismatch
