import big { Integer }

type Positive = Int where it >= 1

test "however long the product, a figure is the nearest one, and is refused only if it's too large" (
  value: Int,
  times: Int,
  over: Positive,
) {
  (wide, most) = (power_of_ten(19), power_of_ten(31))
  (left, right, bottom) = (value * wide, times * each(i128(1), wide), over * each(i128(1), wide))
  exact = Integer.from_i128(left).mul(Integer.from_i128(right))
  nearest_one = exact.div_rounded(Integer.from_i128(bottom), :half_up)?.to_i128()
  if nearest_one is some(figure) and -most <= figure <= most {
    expect scale_within(left, right, bottom, most) == figure
  } else {
    expect scale_within(left, right, bottom, most) fails TooLarge {}
  }
}
