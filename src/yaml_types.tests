test "what either version of YAML reads as another type isn't a string" {
  samples = each(
    "~, null, no, N, Off, TRUE, <<, =",
    "8080, -0, 089, 0_7, 1_000, 0o17, 0x_Ff, -0b1, 22:22, 1_0:5:59",
    "1., .5, -.5, 1e3, 1E-3, 1_0.5_e+3, 0:30.5, +.inf, .NaN",
    "2027-01-08, 2027-1-8T9:00:00, 2027-01-08 09:00:00.5 -5, 2027-01-08t09:00:00+05:30",
  )
  for text in samples.split_text(", ") { expect not is_string(text) }
}

test "what only looks like another type is a string" {
  samples = each(
    "none, non, nO, no no, yes!, ==, -.nan",
    "8080:80, 0:30, 0_8, _1, 0o8, -0o7, 0x, 0b2, 1 2, --1, 22:",
    "., .., 1.2.3, e3, 1e, 1_0e3, 1_0.0e3, 1:30.5e+3, é",
    "2027-1-8, 2027-01-08T, 2027-01-0809:00:00, 2027-01-08 09:00, 2027-01-08 09:00:00 UTC",
  )
  for text in samples.split_text(", ") { expect is_string(text) }
}
