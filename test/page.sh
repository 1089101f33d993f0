#!/bin/sh
# Builds README.md's web page under its ban and runs it in a simulated browser, and checks that the
# limit that it gives for a page is real.
. test/lib/venue.sh
use_starter web

write_page() {
  set_limits 'limits site' "$ban"
  copy_sample site/src/app.stet
}

check "the README's page builds, and it arms, tests, fires and disarms"
write_page
cat > site/src/app.tests <<'END'
import test_tabs { BrowserTab, css, open_tab, wait }

fn after(tab: BrowserTab, button: Str) -> Text {
  tab.click(button)
  tab.texts(css("p")).join("\n")
}

test "the page shows the panel after each report" with test_tabs {
  tab = open_tab("/")
  expect after(tab, "arm") == "rail disarmed, cue untested, refused: the key is off"
  tab.click("key_on")
  expect after(tab, "arm") == "rail armed, cue untested"
  expect after(tab, "disarm") == "rail disarmed, cue untested"
  tab.click("arm")
  expect after(tab, "pass_test") == "rail armed, cue passed"
  tab.click("press")
  wait(2s)
  expect after(tab, "fire").starts_with("rail armed, cue passed, refused: the dead-man")
  tab.click("press")
  expect after(tab, "fire") == "rail fired, cue fired"
  expect after(tab, "disarm") == "rail fired, cue fired"
}
END
passes build
passes test

for copy in $copies; do
  check "the ban covers a page that uses $copy"
  write_page
  import_copy $copy site/src/app.stet
  rewrite site/src/app.stet sed 's/panel.fire(/panel.fire_despite_failed_test(/'
  is_banned $copy site/src/app.stet
done

for kept in 'Panel.new(1, [])' 'List<ArmedRail>()'; do
  check "a page can't keep $kept between events"
  write_page
  echo "var kept = $kept" >> site/src/app.stet
  is_rejected_as view
done
