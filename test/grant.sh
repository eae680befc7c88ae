#!/bin/sh
# Adds the package to a fresh project that grants it only tasks and the clock, and runs programs
# there: the examples in README.md, and steps that wait.
set -eu
package=$PWD
project=$(mktemp -d)
trap 'rm -rf "$project"' EXIT
cd "$project"
mkdir src

# Prints the nth example in README.md.
example() {
  awk -v n="$1" '/^```/ { is_in = $0 == "```stet" && ++seen == n; next } is_in' "$package/README.md"
}

# Builds the program that's on standard input, and checks what it prints.
expect() {
  cat > src/main.stet
  stet check src/main.stet
  stet build src/main.stet --dev -o program
  printed=$(timeout 60 ./program)
  [ "$printed" = "$1" ] || { echo "expected $1, and got $printed"; exit 1; }
}

refuse() {
  cat > src/main.stet
  if report=$(stet check src/main.stet 2>&1); then echo "this compiles, despite: $1"; exit 1; fi
  echo "$report" | grep -q "$1" || { echo "$report"; exit 1; }
}

head -n 1 "$package/package.stet" > package.stet
stet add "$package" acme/futures
example 1 | refuse "package-not-granted"

echo '  may use tasks, Clock' >> package.stet
example 1 | expect 42
example 1 | sed 's/, futures.TaskNote = Notes {}//' | refuse "Nothing provides .TaskNote"

# The retry and the shutdown need the first example's note.
{ example 2; example 1 | sed -n '/^type Notes/,/^}/p'; } | expect "timed out"
{ example 3; example 1 | sed -n '/^type Notes/,/^}/p'; } | expect "answered 7
stopped 1"

# A dropped handle to an endless loop keeps the workers, so the grace period has to cancel them.
{ example 3; example 1 | sed -n '/^type Notes/,/^}/p'; } |
  sed 's/Futures.detach(\(.*\))$/_ = \1/; s/pause(1h/pause(0s/' | expect "answered 7
stopped 0
canceled the workers that remained"

# The tests of that shutdown have a copy of it.
shutdown() { sed -n '/^fn run_and_shut_down/,/^}/p'; }
example 3 | shutdown > shown
[ -s shown ]
shutdown < "$package/tests/shutdown.tests" | diff shown -

# This keeps the example's imports, types and note.
{ example 1 | sed '/^fn perform/,$d'; cat <<'END'; } | expect 256
fn perform(step: Step, input: Input<Int, Text>) -> Reply<Int, Text> {
  if input is :values(values) { return :value(values.sum()) }
  if step is :fetch(_, n) { return :value(n) }
  :value(futures.wait(Futures, Futures.start(:fetch(0s, 1))) catch _ { 0 })
}

fn main() {
  with Futures = Table<Int, Text, Step>.new(), futures.TaskNote = Notes {} {
    cores.each(2, core => if core == 0 {
      waiters = List.filled_by(256, _ => Futures.start(:double))
      Console.print("{futures.wait(Futures, Futures.all(waiters, :double), 30s)}")
      Futures.close()
    } else {
      futures.work(Futures, perform)
    })
  }
}
END
