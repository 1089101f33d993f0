# What the scripts share that try the package from a venue's project. Each of their checks begins
# with `check`, which gives it a new project, so none depends on those before it.
set -e

package=$PWD
readme=$package/README.md
work=$(mktemp -d)
trap 'rm -rf "$work"' EXIT

# Each project has the package twice, since a ban has to cover every copy.
copies='pyro/firing_panel other/firing_panel'

# The two lines of README.md's ban.
limits_line=$(sed -n 's/^    \(limits.*\)/\1/p' "$readme")
ban=$(sed -n 's/^ *\(nobody may use .*\)/  \1/p' "$readme")

# Makes the project that each check starts from. It takes the words that `stet new` does.
use_starter() {
  stet new "$work/starter" "$@" > /dev/null
  cd "$work/starter"
  for name in $copies; do passes add "$package" "$name"; done
}

# Prints a check's title, and moves to a new project.
check() {
  echo "$1"
  cd "$work"
  rm -rf venue
  cp -R starter venue
  cd venue
}

# Writing files

# Takes a file, and then a command to pass it through.
rewrite() {
  file=$1
  shift
  "$@" < "$file" > "$file.new"
  mv "$file.new" "$file"
}

# Puts the given lines in place of the first line of package.stet's limits.
set_limits() {
  rewrite package.stet env lines="$(printf '%s\n' "$@")" awk '/^limits/ { $0 = ENVIRON["lines"] } 1'
}

# Prints README.md's block of code that has the given words after its backticks.
readme_block() { sed -n "\\|^\`\`\`$1\$|,/^\`\`\`\$/{/^\`\`\`/!p;}" "$readme"; }

# Writes the file that README.md gives for a path.
copy_sample() {
  readme_block "stet file=$1" > "$1"
  [ -s "$1" ] || { echo "README.md has no $1"; exit 1; }
}

# Takes a copy's name and a file, and has the file import that copy.
import_copy() { rewrite "$2" sed "s|^import pyro/firing_panel|import $1|"; }

# Writes a program that arms a rail, fails its cue's test and then runs the given lines.
write_program() {
  cat > src/main.stet <<END
import pyro/firing_panel { CueId, IgniterClass, Microamps, Panel }

fn main() {
  cue = CueId { rail: 0, position: 0 }
  var panel = Panel.new(1, [[IgniterClass.new(Microamps(200_000))]])
  panel.turn_key_on(0s)
  panel.press_dead_man(0s)
  armed = panel.arm(0, 0s)
  panel.record_test(cue, :failed, 0s) catch e { panic("{e}") }
$(printf '  %s\n' "$@")
  Console.print("{panel.rail_state(0) else panic("no rail")}")
}
END
}

# Lines for that program.
disarm='panel.disarm(take armed, 1s)'
fire='panel.fire(cue, 1s) catch _ {}'
fire_anyway='panel.fire_despite_failed_test(cue, 1s) catch _ {}'

# Checking

# Runs stet with the given arguments.
passes() { stet "$@" > "$work/log" 2>&1 || { cat "$work/log"; exit 1; }; }

# Builds and runs the main program, which has to print just the given lines.
prints() {
  passes build
  tmp/main > "$work/log"
  printf '%s\n' "$@" | diff - "$work/log"
}

# Takes the error's code, and then what to build if it isn't the main program.
is_rejected_as() {
  code=$1
  shift
  if stet build "$@" > "$work/log" 2>&1; then echo "built, despite $code"; exit 1; fi
  log_has "error: $code:"
}

# Takes a pattern for a line that the last command had to print.
log_has() { grep -q "$1" "$work/log" || { cat "$work/log"; echo "expected $1"; exit 1; }; }

# Takes the copy whose marked function is called, the file that calls it, and then what to build.
is_banned() {
  error="^$2:.* error: over-limits: .*$1.*Panel.fire_despite_failed_test"
  shift 2
  is_rejected_as over-limits "$@"
  log_has "$error"
}
