#!/bin/sh
# Callers copy README.md's steps, so this takes them from the page and checks what they do.
set -eu
mkdir -p tmp/readme

# Prints the first block of Stet after a heading, or the first in the language that you name.
block_under() {
  awk -v heading="$1" -v opening="\`\`\`${2:-stet}" '
    $0 == heading { is_under = 1 }
    is_code && /^```/ { exit }
    is_code { print }
    is_under && $0 == opening { is_code = 1 }
  ' README.md
}

steps_under() { block_under "$1" | sed 's/^/  /'; }

# Inside this project, the package has its own name and not the one that `stet add` gives it.
block_under '## An example' | sed 's|^import local/|import |' > tmp/readme/main.stet
stet run tmp/readme/main.stet > tmp/readme/printed
block_under '## An example' text | diff - tmp/readme/printed

cat > tmp/readme/steps.tests <<END
import line_overlays { Table }
import /tests/numbers { in_base, write_all, zeros }

test "merging keeps a number that a newer scenario set back to what the older one still has" {
  var table = zeros()
  flood = table.start()
  table.write_u64(flood, 64, 2)
  p = table.start()
  table.write_u64(p, 0, 5)
  table.apply(p)
  inflation = table.start()
  write_all(edit table, inflation, [(0, 0), (8, 3)])
$(steps_under '## Catching up and combining')
  expect in_base(table, [0, 8, 64]) == [0, 3, 2]
}

test "signing off a section takes back a number that was applied and then put back" {
  var table = Table.new(List.filled(1 << 20, u8(0)))
  flood = table.start()
  table.write_u64(flood, 0, 5)
  table.apply_lines(flood, [0])
  write_all(edit table, flood, [(0, 0), (64, 6), (65_536, 7)])
$(steps_under '### Signing off a section at a time')
  expect in_base(table, [0, 64, 65_536]) == [0, 6, 0]
}
END

stet test tmp/readme/steps.tests
