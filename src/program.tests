test "only whole instructions that fit are accepted" {
  expect Program(List.filled(512, u8(0xff))) succeeds
  expect Program([]) succeeds
  expect Program(List.filled(514, u8(0))) fails :too_long(514)
  expect Program([1, 2, 3]) fails :half_an_instruction(3)
}
