import ./network { Network }

type Short = Int where 0 <= it <= 5

test "the open contacts are in the plan's order, whenever they opened" (
  spans: [(Short, Short); 5],
) {
  var text = "node hub router\n"
  for at, (first, length) in spans {
    text += "node n{at} router\ncontact hub n{at} from {first} to {first + length} delay 1\n"
  }

  var network = Network.new(plan.parse(text))
  for tick in 0..=11 {
    var expected = List<Text>()
    for at, (first, length) in spans {
      if first <= tick <= first + length { expected.push("n{at}") }
    }

    expect network.open.map(contact => "{contact.b}") == expected
    _ = network.advance()
  }
}
