// Saves a record as bytes, and loads it. Every form is in Stet's binary format, and has the first
// few of Record's fields. `to_bytes` picks the oldest form that holds the record, so that the
// releases from before included tax or cash steps can load whatever doesn't use those.
//
// Form            Fields  `to_bytes` writes it for        `bytes.encode` wrote it, for any record
// ShortRecord     2       a step of 1, no included tax    until included tax was added
// SteplessRecord  3       a step of 1, with included tax  until cash steps were added
// CashRecord      5       a larger step                   until the drift was kept
// Record          6       a larger step, drift unknown    since then
//
// Record's own reader takes all four, which is how a caller's `try_decode` loads the older ones.
// `from_bytes` reads each as the type that wrote it, since that's what is proved to load unchanged.

part of record

type ShortRecord { lines: List<Line>, taxes: List<Tax> }
  claim is_an_order(@lines, @taxes)

ShortRecord is Bytes

type SteplessRecord { lines: List<Line>, taxes: List<Tax>, included: List<IncludedTax> }
  // allow(slow-guard): the sizes are tested first, so the loops read each saved share only twice.
  claim is_an_order(@lines, @taxes) and are_within_prices(@included, @lines)

SteplessRecord is Bytes

// The drift follows from these fields, so it's worked out as the record loads.
type CashRecord {
  lines: List<Line>,
  taxes: List<Tax>,
  included: List<IncludedTax>,
  cash_step: Positive,
  leeway: Leeway,
}
  // allow(slow-guard): the sizes are tested first, so the loops read each saved share only twice.
  claim is_an_order(@lines, @taxes) and are_within_prices(@included, @lines)

CashRecord is Bytes

// Record's first two claims, for each form's reader to test. The two can't come to differ, since
// `to_bytes` has to prove this from those claims, and `from_bytes` those from this.
spec fn is_an_order(lines: [Line], taxes: [Tax]) -> Bool {
  (every tax in taxes { tax.shares.size == lines.size })
    and lines.sum(line => line.price) + taxes.sum(tax => tax.shares.sum()) <= Int.max_value()
}

// A record's first byte is 0x80 plus its number of fields.
const short_record_start: u8 = 0x82
const stepless_record_start: u8 = 0x83
const cash_record_start: u8 = 0x85

// Returns the record in Stet's binary format, followed by a CRC-32C, lowest byte first. Without the
// checksum, a flipped bit would usually still load, and refund the wrong amount.
pub fn Record.to_bytes(self) -> List<u8> {
  var saved = match @kept_drift() {
    :no_step if @included.is_empty() => bytes.encode(ShortRecord { lines: @lines, taxes: @taxes })
    :no_step => bytes.encode(SteplessRecord { lines: @lines, taxes: @taxes, included: @included })
    :known(_) => bytes.encode(CashRecord {
      lines: @lines,
      taxes: @taxes,
      included: @included,
      cash_step: @cash_step,
      leeway: @leeway,
    })
    // A CashRecord would load with its drift known, and so wouldn't equal this record.
    :unknown => bytes.encode(self)
  }

  saved.put_le32(crc.crc32c(0, saved))
  saved
}

pub fn Record.from_bytes(saved: [u8]) -> Record fails Damaged {
  // No record loads without its checksum, however large it is.
  claim if succeeds {
    saved.size >= 4 and saved.le32(saved.size - 4) == crc.crc32c(0, saved[..saved.size - 4])
  }

  claim never panics

  if saved.size < 4 { fail Damaged {} }
  body = saved[..saved.size - 4]
  if saved.le32(body.size) != crc.crc32c(0, body) { fail Damaged {} }

  if body.first() == short_record_start {
    ShortRecord { lines, taxes } = bytes.try_decode<ShortRecord>(body) else fail Damaged {}
    return Record { lines, taxes }
  }

  if body.first() == stepless_record_start {
    SteplessRecord { lines, taxes, included } = bytes.try_decode<SteplessRecord>(body)
      else fail Damaged {}
    return Record { lines, taxes, included }
  }

  if body.first() == cash_record_start {
    CashRecord { lines, taxes, included, cash_step, leeway } = bytes.try_decode<CashRecord>(body)
      else fail Damaged {}

    // Only an older `bytes.encode` wrote this form with a step of 1. There's no drift to work out
    // then, and the one possible leeway is an empty one.
    if cash_step == 1 {
      if leeway.uneven != 0 { fail Damaged {} }
      return Record { lines, taxes, included }
    }

    drift = checked_drift(leeway, lines, taxes, cash_step) else fail Damaged {}
    return Record { lines, taxes, included, cash_step, leeway, drift }
  }

  bytes.try_decode<Record>(body) else fail Damaged {}
}
