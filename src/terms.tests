// With so few, a name or a prefix is often repeated.
type Digit = Int where 1 <= it <= 6

test "an agreement is refused just when it repeats a name or a prefix" (
  drawn: List<(Digit, List<Digit>)>,
) {
  destinations = drawn.map(((name, codes)) => {
    Destination { name: "to {name}", prefixes: codes.map(code => "{code}"), price_per_minute: 1 }
  })

  names = drawn.map(each => each.0)
  codes = drawn.flat_map(each => each.1)
  has_repeat = Set.of(names).size < names.size or Set.of(codes).size < codes.size
  expect (Agreement { threshold_percent: 0, destinations }.first_repeat() is not none) == has_repeat
}
