import ./font

test "no character is wider than its estimate" {
  expect font.characters().filter(char => font.width("{char}", 100) > width("{char}", 100)) == []
}
