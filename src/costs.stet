// Reads an amount of money. A site's cost and the budget both come through here.
import ./network { Amount, Cost }

pub table Problem | message: LogLine {
  thousands       | "has three digits after its point: write it with no mark between thousands"
  malformed       | "has to be a number with at most 2 decimal places"
  negative        | "must be at least 0"
}

const digits = ascii_set("0123456789")

pub spec fn ends_like_thousands(text: Str) -> Bool {
  text.cut('.').1 is some(end) and end.size == 3 and end.bytes.all(byte => byte.is_digit())
}

pub fn read(text: Str) -> Cost {
  claim if succeeds { Amount.read(text) == result }

  // The harm: thousands that are taken for a fraction, as in 9.000.
  claim if succeeds { not ends_like_thousands(text) }

  if text.cut('.').1 is some(after) and after.skip(0, digits) == 3 { fail Problem.thousands }
  amount = Amount.read(text) else fail Problem.malformed
  Cost.of(amount) else fail Problem.negative
}

expect read("9000.00") == 9000 and read("9000.0000") == 9000 and read("1.25e3") == 1250
expect read(each("9.000", "1.234", "1.000.000", "1.234,50")) fails :thousands
expect read(each("", "9,000", "0.0001")) fails :malformed
expect read("-1") fails :negative
