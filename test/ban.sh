#!/bin/sh
# Checks that a venue's ban stops each kind of caller of the marked function, and what else it does.
. test/lib/venue.sh
use_starter tool empty

add_import() { rewrite src/main.stet awk -v name="$1" 'NR == 1 { print "import " name } 1'; }

# Takes a copy's name, and checks that the limits reject its marked function, but not `fire`.
ban_works() {
  write_program "$fire_anyway" "$disarm"
  import_copy $1 src/main.stet
  is_banned $1 src/main.stet
  write_program "$fire" "$disarm"
  import_copy $1 src/main.stet
  prints disarmed
}

# Takes a copy's name, and writes a program that calls its marked function through another package.
write_helper_package() {
  mkdir helper
  cat > helper/helper.stet <<END
pub module

import $1 { CueId, Panel }

pub fn force(edit panel: Panel, cue: CueId) uses Panel.fire_despite_failed_test {
  $fire_anyway
}
END
  write_program "helper.force(edit panel, cue)" "$disarm"
  import_copy $1 src/main.stet
  add_import helper
  echo 'folder helper restricted' >> package.stet
}

grant_helper() { echo '  may use firing_panel.Panel.fire_despite_failed_test' >> package.stet; }

# Writes a program that has another opt-out, and then the given line.
write_program_with_any_path() {
  write_program 'Console.print("{system.any_path("cues")}")' "$1" "$disarm"
  add_import system
}

check "with no ban, the marked function fires a failed cue"
write_program "$fire_anyway" "$disarm"
prints fired

check "the README's ban works in the block that stet new wrote"
set_limits 'limits src/main.stet' "$ban"
ban_works pyro/firing_panel

check "a ban that names the marked function works for that one copy"
set_limits 'limits src/main.stet' \
  '  nobody may use pyro/firing_panel.Panel.fire_despite_failed_test'
ban_works pyro/firing_panel

check "the README's ban works in a project that had no block"
rewrite package.stet grep -E '^(stet|package) '
printf 'limits\n%s\n' "$ban" >> package.stet
ban_works pyro/firing_panel

for copy in $copies; do
  check "the README's block covers $copy in the main program"
  set_limits "$limits_line" "$ban"
  ban_works $copy

  check "the README's block covers $copy in a second program"
  set_limits "$limits_line" "$ban"
  write_program "$fire_anyway" "$disarm"
  import_copy $copy src/main.stet
  mkdir src/second
  mv src/main.stet src/second
  write_program "$fire" "$disarm"
  import_copy $copy src/main.stet
  is_banned $copy src/second/main.stet src/second/main.stet

  check "the README's block covers $copy in a library that's built for firmware"
  set_limits "$limits_line" "$ban"
  cat > src/firmware.stet <<END
import $copy { CueId, Panel }

export fn force(rail: Int, position: Int) {
  cue = CueId { rail, position }
  var panel = Panel.new(1, [])
  $fire_anyway
}
END
  is_banned $copy src/firmware.stet src/firmware.stet --lib c -o out

  check "another package can call the marked function of $copy only if it's granted that"
  write_helper_package $copy
  is_rejected_as package-not-granted
  grant_helper
  prints fired

  check "the README's block covers $copy in a package that's granted it"
  set_limits "$limits_line" "$ban"
  write_helper_package $copy
  grant_helper
  is_banned $copy '.*'
done

check "the README's ban forbids other opt-outs too"
set_limits "$limits_line" "$ban"
write_program_with_any_path "$fire"
is_rejected_as over-limits
log_has 'error: .*system.any_path'

check "the README's line allows one of those, and not the marked function"
exception=$(sed -n 's/.*`\(only src.main may use [^`]*\)`.*/  \1/p' "$readme")
set_limits "$limits_line" "$ban" "$exception"
write_program_with_any_path "$fire"
prints cues disarmed
write_program_with_any_path "$fire_anyway"
is_banned pyro/firing_panel src/main.stet
