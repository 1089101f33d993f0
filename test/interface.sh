#!/bin/sh
# Panel's claims say what its methods do to the panel that they're called on. They don't see a
# public function that edits a panel in another way, makes a second one, or makes or uses up an
# ArmedRail. So this lists each public declaration that names either type, other than as such a
# method's self. Before you add one to the list, give it claims, and add it to the reports in
# proved.stet.
set -e

expected='pub unique type Panel {
pub fn Panel.new(id: Int, rails: [List<IgniterClass>]) -> Panel
pub unique type ArmedRail { pub readonly panel_id: Int, pub readonly rail: Size } must finish
pub fn Panel.arm(edit self, rail: Int, at: Duration) -> ArmedRail fails Refusal
pub fn Panel.disarm(edit self, take armed: ArmedRail, at: Duration)
pub fn Panel.can_take_back(self, armed: ArmedRail) -> Bool'

found=$(stet doc firing_panel.stet --quiet | awk '{
  rest = $0
  sub(/fn Panel\.[a-z0-9_]+\((edit )?self/, "", rest)
  if (rest ~ /Panel|ArmedRail/) print
}')

if [ "$found" != "$expected" ]; then
  printf 'expected:\n%s\n\nfound:\n%s\n' "$expected" "$found"
  exit 1
fi
