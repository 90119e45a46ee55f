#!/bin/sh
# Adds the package to a program of its own, and proves and runs that as README.md says a caller can.
set -eu

package=$(pwd)
caller=$(mktemp -d)
trap 'rm -rf "$caller"' EXIT
cd "$caller"

mkdir src
head -n 1 "$package/package.stet" > package.stet
cat > src/main.stet <<'END'
must only panic explicitly

import shop/refunds { Item, Record }

fn main() {
  claim never panics

  sale = refunds.allocate([Item { price: 206, quantity: 2 }], []) catch _ { return }
  var record = Record.from_bytes(sale.record.to_bytes()) catch _ { return }
  refund = record.refund(0, 1) catch _ { return }
  Console.print("{refund.price}")
}
END

stet add "$package" shop/refunds
stet prove
test "$(stet run src/main.stet)" = 103
