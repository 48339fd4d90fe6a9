test "only a letter followed by letters and digits passes as a username" {
  expect is_username(each("a", "z09"))
  expect not is_username(each("", "2a", "Jo", "a b", "a,b", "é"))
}
