test "limits have to be finite, in order, and whole if the records are" {
  expect not each(
    Limits { low: 1.0, high: 0.0 },
    Limits { low: F64.nan(), high: 0.0 },
    Limits { low: 0.0, high: F64.infinity() },
    Limits { low: 0.5, high: 2.0, whole_numbers: true },
  ).is_valid()
}
