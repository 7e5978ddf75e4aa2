type Small = Int where 0 <= it < 8

test "zones agree with trying every line" (pairs: List<(Small, Small)>) {
  plots = pairs.map(((variety, at)) => (Int(variety), i32(at)))
  zones = Zones.new(plots)
  free_lines = [0, 1, 2, 3, 4, 5, 6].filter(line => {
    not plots.any(p => plots.any(q => p.0 == q.0 and p.1 <= line < q.1))
  })

  for (a, at_a) in plots {
    for (b, at_b) in plots {
      is_parted = free_lines.any(line => (at_a <= line) != (at_b <= line))
      expect (zones.of(a) != zones.of(b)) == is_parted
    }
  }
}
