// What the harness and a node say to each other, which is one line of JSON each way in a tick.
part messages, requests, proofs/protocol

import json { Json }
import ./loads { differ_only_for }
import ./network {
  Bundle, Network, Parcel, Refusal, are_due, due_at, ends_at, is_sent, lacks_room, loses_nothing,
  may_use, recipient,
}
import ./plan { ByteCount, Contact, Name, Plan, Tick, are_online, can_talk, has_node }

pub data TickMessage {
  tick: Tick,
  node: Name,
  storage: ByteCount? = none,
  links: List<Link> = [],
  arrived: List<Arrival> = [],
  returned: List<Return> = [],
}

pub data Link { to: Name, delay: Int, rate: ByteCount? = none }

pub data Arrival {
  id: Name,
  source: Name,
  destination: Name,
  from: Name,
  payload: Text,
  size: ByteCount? = none,
}

pub data Return { id: Name, to: Name, payload: Text, is_full: Bool = false }

pub TickMessage is Json

pub Return is Json {
  is_full as "full"
  omits_defaults = true
}

pub data Ack { tick: Tick, create: List<Create> = [], send: List<Send> = [], drop: List<Drop> = [] }
pub data Create { id: Name, destination: Name, size: ByteCount? = none }
pub data Send { id: Name, to: Name, payload: Text = "" }
pub data Drop { id: Name, reason: Text = "" }

pub Ack is Json { tick as "ack" }
pub Create is Json { null_is_none = false }

pub fn TickMessage.line(self) -> Text { json.encode(self) + "\n" }

// It's strict, since a bundle under a misspelled field would otherwise be lost without a word.
pub fn parse_ack(line: [u8]) -> Ack { json.decode_strict<Ack>(line) }
