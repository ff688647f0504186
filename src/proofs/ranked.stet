// Lemmas for the claims about ranked scores.

part of overlap

// Rounding can't lift a sum past a whole number that it doesn't really pass.
proof fn sum_stays_below(sum: F64, precision: F64, count: Size) {
  require count < 1 << 48, 0.0 <= sum <= F64(count), 0.0 <= precision <= 1.0
  claim 0.0 <= sum + precision <= F64(count + 1)

  prove F64(count) + 1.0 == F64(count + 1)
  prove sum + precision <= F64(count) + 1.0
}
