const three_contacts = """
  node a router
  node b router
  node c router
  contact a b from 0 to 1 delay 3
  contact b a from 2 to 6 delay 1
  contact b c from 3 to 5 delay 2
  """

// A network at `tick`, in which node a holds the bundle x, which is for c.
fn holding_at(tick: Int) -> Network {
  var network = Network.new(plan.parse(three_contacts))
  network.create("a", "x", "c")
  network.run_to(tick)
  network
}

fn Network.run_to(edit self, tick: Int) {
  while @now < tick { _ = @advance() }
}

fn Network.fate_of(self, id: Name) -> Fate { @bundles[id].fate(@now) }

test "a bundle arrives its link's delay later, even if the contact has closed by then" {
  var network = holding_at(1)
  network.send("a", "x", "b", "hi")
  expect network.advance() == [] and network.advance() == []
  expect network.fate_of("x") == :on_link(Hop { from: "a", to: "b", sent: 1, arrives: 4 })
  expect network.advance()
    == [Parcel { id: "x", from: "a", to: "b", payload: "hi", is_returned: false }]
  expect network.fate_of("x") == :held("b")
}

test "a bundle is delivered when it reaches its destination, and goes no further" {
  var network = holding_at(2)
  network.send("a", "x", "b", "")
  network.run_to(3)
  network.send("b", "x", "c", "")
  network.run_to(5)
  expect network.fate_of("x") == :delivered(5)
  expect network.send("c", "x", "b", "") fails :not_held
  expect network.drop("c", "x", "") fails :not_held
}

test "a bundle that's sent over a closed link comes back at the next tick" {
  var network = holding_at(0)
  to: Name = each("c", "a", "nobody")
  network.send("a", "x", to, "hi")
  expect network.fate_of("x") == :held("a")

  // If it could be sent again meanwhile, two nodes would each be handed it.
  expect network.send("a", "x", "b", "") fails :not_held
  expect network.advance() == [Parcel { id: "x", from: "a", to, payload: "hi", is_returned: true }]
  expect network.send("a", "x", "b", "") succeeds
}

test "an id can't be used again, even after its bundle was dropped" {
  var network = holding_at(1)
  network.drop("a", "x", "expired")
  expect network.create("b", "x", "a") fails :id_taken
  expect network.fate_of("x") == :dropped("a", DropRecord { tick: 1, reason: "expired" })
}

// Creates and sends a bundle of each size, and returns the sizes of those that are on the link.
fn Network.send_sizes(edit self, from: Name, to: Name, sizes: [ByteCount]) -> List<ByteCount> {
  sizes.filter(size => {
    id: Name = "x{@bundles.size}"
    @create(from, id, to, size)
    @send(from, id, to, "a payload doesn't count")
    @fate_of(id) is :on_link(_)
  })
}

test "each direction has its own room, which is new at each tick" {
  var network =
    Network.new(plan.parse("node a x\nnode b x\ncontact a b from 0 to 3 delay 9 rate 10"))
  expect network.send_sizes("a", "b", [6, 5, 4, 1]) == [6, 4]
  expect network.send_sizes("b", "a", [11, 10]) == [10]
  expect network.advance().map(parcel => (parcel.id, parcel.is_returned, parcel.is_full))
    == [("x1", true, true), ("x3", true, true), ("x4", true, true)]

  network.run_to(2)
  expect network.send("a", "x0", "b", "") fails :not_held
  expect network.send_sizes("a", "b", [11, 10, 1]) == [10]
}

type Who = a | b | c
type Id = x | y
type Step = create(Who, Id, Who) | send(Who, Id, Who) | drop(Who, Id) | wait

// The model follows each bundle by counting down the ticks that it has left to travel.
type Place = with_node(Who) | traveling(Who, Int) | coming_back(Who) | arrived | gone
data Model { destination: Who, place: Place }

table model_delay(from: Who, to: Who, tick: Int) -> Int? {
  :a | :b | 0..=1 => 3
  :b | :a | 0..=1 => 3
  :a | :b | 2..=6 => 1
  :b | :a | 2..=6 => 1
  :b | :c | 3..=5 => 2
  :c | :b | 3..=5 => 2
  _  | _  | _     => none
}

// Lets a tick pass, and returns the node that's handed the bundle then.
fn Model.wait(edit self) -> Who? {
  match copy @place {
    :traveling(to, left) if left > 1 => @place = :traveling(to, left - 1)
    :traveling(to, _) => {
      @place = if to == @destination { :arrived } else { :with_node(to) }
      return to
    }
    :coming_back(to) => {
      @place = :with_node(to)
      return to
    }
    :with_node(_) | :arrived | :gone => {}
  }

  none
}

fn agrees(fate: Fate, place: Place) -> Bool {
  match place {
    :with_node(who) | :coming_back(who) => fate == :held(who.name)
    :traveling(to, _) => fate is :on_link(hop) and hop.to == to.name
    :arrived => fate is :delivered(_)
    :gone => fate is :dropped(_, _)
  }
}

test "the network agrees with a model that counts ticks down" (steps: List<Step>) {
  var network = holding_at(0), tick = 0
  var model = Map.of_pairs([(Id.x, Model { destination: :c, place: :with_node(:a) })])
  for step in steps {
    match step {
      :create(who, id, destination) => if model.has(id) {
        expect network.create(who.name, id.name, destination.name) fails :id_taken
      } else {
        network.create(who.name, id.name, destination.name)
        model[id] = Model { destination, place: :with_node(who) }
      }
      :send(who, id, to) => if model.get(id)?.place == :with_node(who) {
        network.send(who.name, id.name, to.name, "")
        delay = model_delay(who, to, tick)
        model[id].place = if delay is some(ticks) {
          :traveling(to, ticks)
        } else {
          :coming_back(who)
        }
      } else {
        expect network.send(who.name, id.name, to.name, "") fails :not_held
      }
      :drop(who, id) => if model.get(id)?.place == :with_node(who) {
        network.drop(who.name, id.name, "")
        model[id].place = :gone
      } else {
        expect network.drop(who.name, id.name, "") fails :not_held
      }
      :wait => {
        tick += 1
        expected = model.keys().filter_map(id => model[id].wait().map(to => "{id} {to}"))
        handed = network.advance().map(parcel => {
          "{parcel.id} {if parcel.is_returned { parcel.from } else { parcel.to }}"
        })

        expect handed.sorted() == expected.sorted()
      }
    }

    expect network.bundles.size == model.size
    expect model.all((id, bundle) => agrees(network.fate_of(id.name), bundle.place))
  }
}
