test "a small cloud far away is brought to the origin without rounding" {
  frame = Frame<2>.around([[1e15, -7.0], [1e15 + 12.0, -3.0]])
  expect frame.to_local([1e15, -7.0]) == [-1.5, -0.5]
  expect frame.mean_from_local([0.25, 0.0]) == [1e15 + 7.0, -5.0]
}

test "the widest and narrowest spreads both come out at a size of about 1" {
  reach = each(5e-324, 1e-310, 1e-200, 1.0, 1e200, F64.max_value())
  frame = Frame<1>.around([[-reach], [reach]])
  local = frame.to_local([reach])
  expect 1.0 <= local[0] < 2.0 and frame.mean_from_local(local) == [reach]
}

test "a lone position comes back unchanged" {
  x = each(0.0, 5e-324, 1.5e-323, 0.1, F64.max_value())
  frame = Frame<1>.around([[x]])
  expect frame.mean_from_local(frame.to_local([x])) == [x]
}

test "rounding can't carry a mean past the largest F64" {
  frame = Frame<1>.around([[0.0], [F64.max_value()]])
  expect frame.mean_from_local([2.0000000000000004]) == [F64.max_value()]
}

test "neighbouring F64s are brought to a size of about 1, whichever the origin rounds to" {
  bits = F64(each(1e-300, 1.0, 1e300)).bits() + each(0, 1)
  (low, high) = (F64.from_bits(bits), F64.from_bits(bits + 1))
  frame = Frame<1>.around([[low], [high]])
  expect 1.0 <= frame.to_local([high])[0] - frame.to_local([low])[0] < 4.0
}
