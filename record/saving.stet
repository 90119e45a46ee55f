// Saves a record as bytes, and loads it.

part of record

// How a record with no included tax and a cash step of 1 is saved. Releases from before included
// tax can load it, which they couldn't if it had a third field, even an empty one.
type ShortRecord { lines: List<Line>, taxes: List<Tax> }
  claim every tax in @taxes { tax.shares.size == @lines.size }
  claim @lines.sum(line => line.price) + @taxes.sum(tax => tax.shares.sum()) <= Int.max_value()

ShortRecord is Bytes

// How any other record with a cash step of 1 is saved, for the releases from before cash steps.
type SteplessRecord { lines: List<Line>, taxes: List<Tax>, included: List<IncludedTax> }
  claim every tax in @taxes { tax.shares.size == @lines.size }
  claim @lines.sum(line => line.price) + @taxes.sum(tax => tax.shares.sum()) <= Int.max_value()
  // allow(slow-guard): the sizes are tested first, so the loops read each saved share only twice.
  claim are_within_prices(@included, @lines)

SteplessRecord is Bytes

// How a record with a larger step is saved. Its drift follows from these fields, so that's worked
// out as it loads, whichever release saved it.
type CashRecord {
  lines: List<Line>,
  taxes: List<Tax>,
  included: List<IncludedTax>,
  cash_step: Positive,
  leeway: Leeway,
}
  claim every tax in @taxes { tax.shares.size == @lines.size }
  claim @lines.sum(line => line.price) + @taxes.sum(tax => tax.shares.sum()) <= Int.max_value()
  // allow(slow-guard): the sizes are tested first, so the loops read each saved share only twice.
  claim are_within_prices(@included, @lines)

CashRecord is Bytes

// In Stet's binary format, these start a record that has two fields, three and five.
const short_record_start: u8 = 0x82
const stepless_record_start: u8 = 0x83
const cash_record_start: u8 = 0x85

// Returns the record in Stet's binary format, followed by a CRC-32C, lowest byte first. Without the
// checksum, a flipped bit would usually still load, and refund the wrong amount.
pub fn Record.to_bytes(self) -> List<u8> {
  var saved = if @drift is not none {
    bytes.encode(CashRecord {
      lines: @lines,
      taxes: @taxes,
      included: @included,
      cash_step: @cash_step,
      leeway: @leeway,
    })
  } else if @cash_step > 1 {
    // Its drift isn't known yet, and this form loads as the very same record.
    bytes.encode(self)
  } else if @included.is_empty() {
    bytes.encode(ShortRecord { lines: @lines, taxes: @taxes })
  } else {
    bytes.encode(SteplessRecord { lines: @lines, taxes: @taxes, included: @included })
  }

  saved.put_le32(crc.crc32c(0, saved))
  saved
}

pub fn Record.from_bytes(saved: [u8]) -> Record fails Damaged {
  // No record loads without its checksum, however large it is.
  claim if succeeds {
    saved.size >= 4 and saved.le32(saved.size - 4) == crc.crc32c(0, saved[..saved.size - 4])
  }

  claim never panics

  if saved.size < 4 { fail Damaged {} }
  body = saved[..saved.size - 4]
  if saved.le32(body.size) != crc.crc32c(0, body) { fail Damaged {} }

  // Record's own reader takes every form, but a value is only proved to load as the type that saved
  // it.
  if body.first() == short_record_start {
    ShortRecord { lines, taxes } = bytes.try_decode<ShortRecord>(body) else fail Damaged {}
    return Record { lines, taxes }
  }

  if body.first() == stepless_record_start {
    SteplessRecord { lines, taxes, included } = bytes.try_decode<SteplessRecord>(body)
      else fail Damaged {}
    return Record { lines, taxes, included }
  }

  if body.first() == cash_record_start {
    CashRecord { lines, taxes, included, cash_step, leeway } = bytes.try_decode<CashRecord>(body)
      else fail Damaged {}
    if cash_step > 1 {
      drift = checked_drift(leeway, lines, taxes, cash_step) else fail Damaged {}
      return Record { lines, taxes, included, cash_step, leeway, drift }
    }
  }

  bytes.try_decode<Record>(body) else fail Damaged {}
}
