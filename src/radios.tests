type Who = a | b
type Short = Int where 0 <= it <= 9
data Span { who: Who, first: Short, length: Short }

test "a radio is off at just the ticks that one of its outages covers" (spans: List<Span>) {
  var outages = List<Outage>(), covered = Set<(Who, Int)>()
  for Span { who, first, length } in spans {
    outages.push(Outage { node: who.name, first, last: first + length })
    for tick in first..=first + length { covered.add((who, tick)) }
  }

  var radios = Radios.new(outages)
  for tick in 0..20 {
    for who in Who.all { expect radios.is_off(who.name) == covered.has((who, tick)) }
    radios.advance()
  }
}
