// Works out a rehearsal's report from what its nodes asked for, with none of the harness's own
// code.
import ./random_plan { RandomPlan, Window }

// Something that a node asked for.
pub data Request { node: Text, tick: Int, id: Text, action: Action }

pub type Action = create(destination: Text) | send(to: Text) | send_too_much(to: Text) | drop

pub data ReportModel { plan: RandomPlan, requests: List<Request>, sizes: Map<Text, Int> }

fn ReportModel.size(self, id: Str) -> Int { @sizes.get(id) else 1 }

// A bundle's line in the report, with one space between its words.
data Row { text: Text, fate: Text, took: Int? }

// Replays one bundle's requests, of which the first created it, with the clock stopped at `now`.
fn ReportModel.row(self, requests: [Request], now: Int) -> Row {
  Request { node: source, tick: created, id, action } = requests[0]
  :create(destination) = action else panic("a bundle is created first")
  var route = source, fate = "held by {source}", returns = 0, took: Int? = none
  for request in requests[1..] {
    Request { node, tick, .. } = request
    if request.action is :drop { fate = "dropped by {node} at {tick}" }
    if request.action is :send_too_much(_) { returns += 1 }
    :send(to) = request.action else continue
    delay = @plan.window(node, to, tick)?.delay else {
      returns += 1
      continue
    }

    arrives = tick + delay
    route += " [{tick}-{arrives}] {to}"
    if arrives > now {
      fate = "dropped in flight"
      route += " (the clock stopped first)"
    } else if to == destination {
      fate = "delivered at {arrives}"
      took = arrives - created
    } else {
      fate = "held by {to}"
    }
  }

  time = took.map(ticks => "{ticks}") else "-"
  Row { text: "{id} {source} {destination} {created} {fate} {time} {returns} {route}", fate, took }
}

// What counts if the clock stopped at `now`, and only `heard` had answered that tick.
fn ReportModel.requests_until(self, now: Int, heard: [Text]) -> List<Request> {
  @requests
    .filter(request => request.tick < now or (request.tick == now and heard.has(request.node)))
    .sorted_by(request => (request.tick, request.node[..]))  // The plan's nodes are alphabetical.
}

fn ReportModel.load(self, node: Str, requests: [Request], tick: Int) -> Int {
  by_bundle = requests.filter(request => request.tick <= tick).group_by(request => request.id)
  held = by_bundle.filter((_, its_own) => @row(its_own, tick).fate == "held by {node}")
  held.keys().sum(id => @size(id))
}

// What the node holds once the clock has stopped at `now`.
pub fn ReportModel.final_load(self, node: Str, now: Int, heard: [Text]) -> Int {
  @load(node, @requests_until(now, heard), now)
}

// The tables and the totals.
pub fn ReportModel.table_lines(self, now: Int, heard: [Text]) -> List<Text> {
  requests = @requests_until(now, heard)
  @bundle_lines(requests, now) + @link_lines(requests) + @storage_lines(requests, now)
}

fn ReportModel.storage_lines(self, requests: [Request], now: Int) -> List<Text> {
  rows = @plan.storage.map((node, bytes) => {
    loads = List.filled_by(now + 1, tick => @load(node, requests, tick))
    peak = loads.max() else panic("there's a tick 0")
    "{node} {bytes} {peak} {loads.find(peak) else panic("it's one of them")}"
  })

  if rows.is_empty() { [] } else { ["", "NODE STORAGE PEAK AT"] + rows }
}

fn ReportModel.link_lines(self, requests: [Request]) -> List<Text> {
  var rows = List<Text>()
  for Window { ends, first, last, rate, .. } in @plan.windows {
    bytes = rate else continue
    for (from, to) in [(ends[0], ends[1]), (ends[1], ends[0])] {
      made = requests.filter(request => request.node == from and first <= request.tick <= last)
      sent = made.filter(each => each.action == :send(to) and @plan.are_online(from, to, each.tick))
      carried = sent.sum(request => @size(request.id))
      used = 100 * carried / (bytes * (last - first + 1))
      full = made.count(request => request.action == :send_too_much(to))
      rows.push("{from} {to} {first}-{last} {bytes} {carried} {used}% {full}")
    }
  }

  if rows.is_empty() { [] } else { ["", "FROM TO TICKS RATE CARRIED USED FULL"] + rows }
}

fn ReportModel.bundle_lines(self, requests: [Request], now: Int) -> List<Text> {
  rows = requests.group_by(request => request.id).map((_, its_own) => @row(its_own, now))
  if rows.is_empty() { return ["No bundles were created."] }

  times = rows.filter_map(row => row.took)
  held = rows.count(row => row.fate.starts_with("held"))
  dropped = rows.count(row => row.fate.starts_with("dropped"))
  var lines: List<Text> = ["BUNDLE SOURCE DESTINATION CREATED FATE TOOK RETURNS ROUTE"]
  lines += rows.map(row => row.text)
  lines += [
    "",
    "Bundles: {rows.size} created, {times.size} delivered, {held} held, {dropped} dropped",
  ]
  if times.min() is some(shortest) and times.max() is some(longest) {
    mean = (F64(times.sum()) / F64(times.size)).to_fixed(1)
    lines.push("Delivery time in ticks: shortest {shortest}, mean {mean}, longest {longest}")
  }

  lines
}
