// Laws about several calls. This file is only here for its proofs, and users can't import it.

import ./record { Line, Record, due }

pub data Request { item: Int, quantity: Int }

// Makes any series of refunds from a new record, skipping those that are refused. Returns the sum
// of the prices that they paid back.
pub fn price_paid_back(edit record: Record, requests: [Request]) -> Int {
  proved require every line in record.lines { line.returned == 0 }
  claim result <= (old record).paid().price
  claim if is_all_back(record) { result == (old record).paid().price }

  var sum = 0
  for request in requests {
    invariant sum == record.lines.sum(line => due(line.price, line.returned, line.quantity))
    invariant record.lines.sum(line => line.price) == (old record).lines.sum(line => line.price)

    refund = record.refund(request.item, request.quantity) catch _ { continue }
    sum += refund.price
  }

  prove every line in record.lines { due(line.price, line.returned, line.quantity) <= line.price }
  sum
}

// The same, for any one of the taxes.
pub fn tax_paid_back(edit record: Record, requests: [Request], tax: Size) -> Int {
  proved require every line in record.lines { line.returned == 0 }
  proved require tax < record.taxes.size
  claim result <= (old record).paid().taxes[tax]
  claim if is_all_back(record) { result == (old record).paid().taxes[tax] }

  spec shares = record.taxes[tax].shares
  var sum = 0
  for request in requests {
    invariant record.taxes == (old record).taxes and record.lines.size == shares.size
    invariant sum == tax_due(shares, record.lines)

    refund = record.refund(request.item, request.quantity) catch _ { continue }
    sum += refund.taxes[tax]
  }

  proof tax_due_is_bounded(shares, record.lines)
  sum
}

// What has been refunded of an amount is never over half a cent from the exact proportion.
pub proof fn due_is_nearest(amount: Int, returned: Int, quantity: Int) {
  require amount >= 0, 0 <= returned <= quantity, quantity > 0
  claim -quantity < 2 * (due(amount, returned, quantity) * quantity - amount * returned) <= quantity
}

pub proof fn saved_record_loads(record: Record) {
  claim Record.from_bytes(record.to_bytes()) == record
}

spec fn is_all_back(record: Record) -> Bool {
  every line in record.lines { line.returned == line.quantity }
}

spec fn tax_due(shares: [Int], lines: [Line]) -> Int {
  range_list(0, min(shares.size, lines.size))
    .sum(at => due(shares[at], lines[at].returned, lines[at].quantity))
}

proof fn due_is_bounded(amount: Int, line: Line) {
  require amount >= 0
  claim due(amount, line.returned, line.quantity) <= amount
  claim if line.returned == line.quantity { due(amount, line.returned, line.quantity) == amount }
}

proof fn tax_due_is_bounded(shares: [Int], lines: [Line]) {
  require shares.size == lines.size, every share in shares { share >= 0 }
  claim tax_due(shares, lines) <= shares.sum()
  claim if every line in lines { line.returned == line.quantity } {
    tax_due(shares, lines) == shares.sum()
  }

  if shares.size > 0 {
    last = shares.size - 1
    tax_due_is_bounded(shares[..last], lines[..last])
    due_is_bounded(shares[last], lines[last])
  }
}
