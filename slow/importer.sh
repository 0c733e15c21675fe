#!/bin/sh
# Adds the package to a new program, which has to get no warning, and to be proved to end and not
# to panic.
set -e
package=$(cd "$(dirname "$0")/.." && pwd)
work=$(mktemp -d)
trap 'rm -rf "$work"' EXIT
stet new "$work/service" tool empty > /dev/null
cd "$work/service"
stet add "$package" acme/splice > "$work/added" 2>&1
if grep -E 'panic|terminate' "$work/added"; then exit 1; fi
cat > src/main.stet <<'END'
must terminate

import acme/splice { Edit, Span, Step, Workspace }

fn main() {
  claim never panics

  var buffer = List.filled(20, u8(0)), workspace = Workspace(), span = Span { start: 0, end: 0 }
  batch: [Edit] = [:append([], 3, :bytes("new"))]
  _ = splice.apply(edit buffer, edit span, batch, edit workspace).size catch _ { return }
  _ = splice.apply(edit buffer, edit span, [], edit workspace, wipe: true).size catch _ { return }
  _ = splice.get(buffer, [:field(3)], edit workspace) catch _ { return }
  path = [Step.every(2), Step.where(9, 1, :varint(5))].list()
  _ = splice.get_all(buffer, path, edit workspace) catch _ { return }
}
END
stet prove --thorough
