#!/bin/sh
# Runs the programs that a newcomer starts from, in a venue's project.
. test/lib/venue.sh
use_starter tool empty

check "the README's first program runs as it's shown"
mkdir "$work/empty"  # The README's own commands make the project.
cd "$work/empty"
eval "$(readme_block sh | sed 's|DIR|"$package"|')" > /dev/null
copy_sample src/main.stet
stet run > run.log
readme_block text | diff - run.log

check "the README's first program runs under the ban, and is proved not to panic"
set_limits "$limits_line" "$ban"
{ echo "must not panic"; readme_block 'stet file=src/main.stet'; } > src/main.stet
passes prove
prints 'testing at 40000 microamps' fire

check "the example show runs by itself, under the ban"
set_limits "$limits_line" "$ban"
sed 's|^import firing_panel|import pyro/firing_panel|' "$package/demo/scripted_show.stet" \
  > src/main.stet
passes build
tmp/main > run.log
[ "$(grep -c FIRED run.log)" = 3 ] || { cat run.log; exit 1; }
