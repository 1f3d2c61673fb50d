fn one_link() -> Network {
  Network.new(plan.parse("node a x\nnode b x\nnode c x\ncontact a b from 0 to 0 delay 1"))
}

fn lines(network: Network, take parcels: List<Parcel>) -> Text {
  tick_messages(network, parcels).map(message => message.line()).join("")
}

test "both ends of an open link are told about it" {
  expect lines(one_link(), []).lines() == [
    `{"tick":0,"node":"a","links":[{"to":"b","delay":1}],"arrived":[],"returned":[]}`,
    `{"tick":0,"node":"b","links":[{"to":"a","delay":1}],"arrived":[],"returned":[]}`,
    `{"tick":0,"node":"c","links":[],"arrived":[],"returned":[]}`,
  ]
}

test "a bundle is handed to the neighbor, or back to its sender, with its payload" {
  var network = one_link()
  create = `"create":[{"id":"x","destination":"c"},{"id":"y","destination":"c"}]`
  send = `"send":[{"id":"x","to":"b","payload":"one\ntwo"},{"id":"y","to":"c","payload":"é"}]`
  expect parse_ack("\{\"ack\":0,{send},{create}}").apply("a", edit network) == []

  parcels = network.advance()
  expect lines(network, parcels).lines() == [
    `{"tick":1,"node":"a","links":[],"arrived":[],"returned":[{"id":"y","to":"c","payload":"é"}]}`,
    `{"tick":1,"node":"b","links":[],"arrived":[{"id":"x","source":"a","destination":"c","from":"a","payload":"one\ntwo"}],"returned":[]}`,
    `{"tick":1,"node":"c","links":[],"arrived":[],"returned":[]}`,
  ]
}

test "an arrival has a size just when its create gave one, even a size of 1" {
  var network = one_link()
  create = `"create":[{"id":"x","destination":"c","size":1},{"id":"y","destination":"c"}]`
  send = `"send":[{"id":"x","to":"b"},{"id":"y","to":"b"}]`
  expect parse_ack("\{\"ack\":0,{create},{send}}").apply("a", edit network) == []

  parcels = network.advance()
  expect lines(network, parcels).lines()[1]
    == `{"tick":1,"node":"b","links":[],"arrived":[{"id":"x","source":"a","destination":"c","from":"a","payload":"","size":1},{"id":"y","source":"a","destination":"c","from":"a","payload":""}],"returned":[]}`
}

test "a link has its rate, and only what didn't fit comes back as full" {
  var network =
    Network.new(plan.parse("node a x\nnode b x\ncontact a b from 0 to 1 delay 2 rate 5"))
  ack = Ack {
    tick: 0,
    create: ["x", "y"].map(id => Create { id, destination: "b", size: 6 }),
    send: [Send { id: "x", to: "b" }, Send { id: "y", to: "c" }],
  }

  expect ack.apply("a", edit network) == []
  parcels = network.advance()
  expect lines(network, parcels).lines() == [
    `{"tick":1,"node":"a","links":[{"to":"b","delay":2,"rate":5}],"arrived":[],"returned":[{"id":"x","to":"b","payload":"","full":true},{"id":"y","to":"c","payload":""}]}`,
    `{"tick":1,"node":"b","links":[{"to":"a","delay":2,"rate":5}],"arrived":[],"returned":[]}`,
  ]
}

fn is_valid_size(size: Str) -> Bool {
  line = `{"ack":0,"create":[{"id":"x","destination":"b","size":SIZE}]}`.replace("SIZE", size)
  _ = parse_ack(line) catch _ { return false }
  true
}

test is_valid_size {
  "1"                    => true
  "1000000000000"        => true
  "0"                    => false
  "-1"                   => false
  "1000000000001"        => false
  "18446744073709551617" => false
  "1.5"                  => false
  "600.0"                => false
  "6e2"                  => false
  `"600"`                => false
  "null"                 => false
  "true"                 => false
}

test "an acknowledgement needs only its tick" { expect parse_ack(`{"ack":7}`) == Ack { tick: 7 } }

test "a line that isn't an acknowledgement is refused" {
  line = each(
    "",
    "starting up",
    `{}`,
    `{"ack":-1}`,
    `{"ack":0,"sends":[]}`,
    `{"ack":0,"send":[{"id":"x","to":"b"}],"send":[]}`,
    `{"ack":0} {"ack":1}`,
    `{"ack":0,"send":[{"id":"x"}]}`,
    `{"ack":0,"send":[{"id":"x","to":"b","size":1}]}`,
    `{"ack":0,"send":[{"id":"x","to":"b","full":true}]}`,
    `{"ack":0,"create":[{"id":"two words","destination":"b"}]}`,
  )
  expect parse_ack(line) fails json.Error { .. }
}

test "a part that's refused doesn't hold up the rest" {
  var network = one_link()
  ack = Ack {
    tick: 0,
    create: ["x", "x", "y"].map(id => Create { id, destination: "b" }),
    send: ["z", "x"].map(id => Send { id, to: "b" }),
    drop: ["x", "y"].map(id => Drop { id }),
  }

  expect ack.apply("a", edit network) == [
    Refused { id: "x", verb: "create", refusal: :id_taken },
    Refused { id: "z", verb: "send", refusal: :not_held },
    Refused { id: "x", verb: "drop", refusal: :not_held },
  ]
  expect network.bundles["x"].fate(0) is :on_link(_)
  expect network.bundles["y"].fate(0) is :dropped(_, _)
}

test "only a node that has storage is told of it" {
  network = Network.new(plan.parse("node a x\nnode b x\nstorage b 1000"))
  expect lines(network, []).lines() == [
    `{"tick":0,"node":"a","links":[],"arrived":[],"returned":[]}`,
    `{"tick":0,"node":"b","storage":1000,"links":[],"arrived":[],"returned":[]}`,
  ]
}
