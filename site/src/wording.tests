test dollars {
  0       => "$0"
  103_000 => "$103,000"
  -9_000  => "−$9,000"
}

test area {
  0     => "0.00 m²"
  3_468 => "1.04 m²"
}
