import ./samples { assess_chassis, assess_trim, sample_week }

test "a week at the standard pace with no defects" {
  expect assess_trim(sample_week()).pay.bonus == 352  // 16 hours at 20 pesos, times 1.1
  expect assess_chassis(sample_week()).pay.bonus == 176
}
