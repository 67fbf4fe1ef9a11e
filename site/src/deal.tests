test "a game starts on the forehead, too tangled for a snip alone to win" {
  set_time_limit(120s)
  dealt = deal(each(8, 10, 12), each(0..8))
  expect dealt.layout.all(forehead.has)
  for thread in dealt.web.threads {
    var played = copy dealt
    played.snip(thread)
    expect played.crossings().size >= 5
  }
}
