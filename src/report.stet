// The report that's printed at the end.
import exec { ExitStatus }
import printf
import unicode
import ./network { Bundle, Fate, Network, Overload, is_delivered_at }
import ./plan { Name, Tick }
import ./protocol { Refused }
import ./rehearsal { Fault, Outcome }
import ./round { Problem }
import ./traffic { Usage }

// How much of a node's stray line is quoted, which is enough to find where it was printed.
const quoted_bytes = 80

const bundle_headings: List<Text> = [
  "BUNDLE", "SOURCE", "DESTINATION", "CREATED", "FATE", "TOOK", "RETURNS", "ROUTE",
]

const link_headings: List<Text> = ["FROM", "TO", "TICKS", "RATE", "CARRIED", "USED", "FULL"]
const storage_headings: List<Text> = ["NODE", "STORAGE", "PEAK", "AT"]

pub fn text(outcome: Outcome) -> Text {
  // However the rehearsal ended, the report ends with its bundles, its links and its storage.
  claim result.ends_with(
    bundle_section(outcome.network)
      + link_section(outcome.network)
      + storage_section(outcome.network)
  )

  var report = ""
  for line in ending_lines(outcome) { report.add("{printf.replace_control_chars(line)}\n") }
  network = outcome.network
  report + bundle_section(network) + link_section(network) + storage_section(network)
}

fn bundle_section(network: Network) -> Text {
  spec entries = network.bundles.entry_list()

  // The table has one row for each bundle, in the order they were created, with that bundle's fate.
  claim before unicode.format_table(rows, _) {
    rows.size == entries.size + 1 and every at, entry in entries {
      rows[at + 1].get(0) == entry.key
        and rows[at + 1].get(4) == describe_fate(entry.value.fate(network.now))
    }
  }

  // The section ends with that table and the totals, unless there are no bundles.
  claim entries.is_empty()
    or (last unicode.format_table returned table
      and result.ends_with(table + "\n" + Totals.of(network.bundles, network.now).lines()))

  now = network.now
  bundles = network.bundles
  if bundles.is_empty() { return "\nNo bundles were created.\n" }

  rows = [bundle_headings] + bundles.map((id, bundle) => row(id, bundle, now))
  "\n{unicode.format_table(rows, [])}\n{Totals.of(bundles, now).lines()}"
}

fn link_section(network: Network) -> Text {
  var rows = List<List<Text>>()
  for contact in network.plan.contacts {
    rate = contact.rate else continue
    capacity = i128(rate) * (contact.last - contact.first + 1)
    for (from, to) in [(contact.a, contact.b), (contact.b, contact.a)] {
      Usage { carried, full_count } = network.traffic.usage(contact, from, to)
      ticks = "{contact.first}-{contact.last}"
      used = "{carried * 100 / capacity}%"
      rows.push([from, to, ticks, "{rate}", "{carried}", used, "{full_count}"])
    }
  }

  table_section(link_headings, rows)
}

fn storage_section(network: Network) -> Text {
  var rows = List<List<Text>>()
  for node in network.plan.nodes {
    storage = node.storage else continue
    peak = network.loads.peak(node.name, network.now)
    rows.push([node.name, "{storage}", "{peak.load}", "{peak.tick}"])
  }

  table_section(storage_headings, rows)
}

// A table after a blank line, or nothing if it has no rows.
fn table_section(headings: List<Text>, rows: [List<Text>]) -> Text {
  if rows.is_empty() { "" } else { "\n{unicode.format_table([headings] + rows, [])}" }
}

fn ending_lines(outcome: Outcome) -> List<Text> {
  now = outcome.network.now
  match outcome.ending {
    :finished(bad_exits) => ["The rehearsal finished at tick {now}."]
      + bad_exits.map(exit => "  After that, node {exit.node} {describe_exit(exit.status)}.")
    :stopped(faults) => ["The rehearsal stopped at tick {now}."]
      + faults.map(fault => "  Node {describe_fault(fault)}.")
    :interrupted => ["The rehearsal was interrupted at tick {now}."]
  }
}

fn describe_fault(fault: Fault) -> Text {
  match fault {
    :bad_answer(node, problem) => "{node} {describe_problem(problem)}"
    :bad_request(node, Refused { id, verb, refusal }) => {
      reason = match refusal {
        :id_taken => "that id is taken"
        :not_held => "doesn't hold it"
      }

      "{node} tried to {verb} bundle {id}, but {reason}"
    }
    :overloaded(node, Overload { load, storage }) =>
      "{node} holds {load} bytes, but has storage for {storage}"
  }
}

fn describe_problem(problem: Problem) -> Text {
  match problem {
    :missed_deadline => "missed the acknowledgement deadline"
    :ended(status) => "didn't acknowledge: it {describe_exit(status)}"
    :unreadable(line, reason) => "printed {quote(line)}, which isn't an acknowledgement: {reason}"
    :wrong_tick(tick) => "acknowledged tick {tick} instead"
    :extra_line(line) => "printed {quote(line)} after its acknowledgement"
    :long_line(max_bytes) =>
      "printed a line of more than {max_bytes.with_commas()} bytes (see --max-answer)"
  }
}

fn describe_exit(status: ExitStatus) -> Text {
  match status {
    :exited(code) => "exited with code {code}"
    :killed(signal) => "was killed by signal {signal}"
    :not_runnable => "couldn't be started (not a program)"
    :failed(cause) => "couldn't be started ({cause})"
    :timed_out => "didn't exit in time, and was stopped"
    :needs_terminal => "tried to use the terminal"
    :too_large | :canceled => "was stopped"
  }
}

fn quote(line: Str) -> Text {
  "`{line.first_bytes(quoted_bytes)}{if line.size > quoted_bytes { "..." } else { "" }}`"
}

fn row(id: Name, bundle: Bundle, now: Tick) -> List<Text> {
  fate = bundle.fate(now)
  took = if delivery_time(bundle, now) is some(ticks) { "{ticks}" } else { "-" }
  var route: Text = bundle.source
  for hop in bundle.hops { route.add(" [{hop.sent}-{hop.arrives}] {hop.to}") }

  // A reason may be long, so it goes in the last column, where it doesn't widen the other rows.
  if fate is :dropped(_, drop) and not drop.reason.is_empty() { route.add(" ({drop.reason})") }
  if fate is :on_link(_) { route.add(" (the clock stopped first)") }

  [
    id,
    bundle.source,
    bundle.destination,
    "{bundle.created}",
    describe_fate(fate),
    took,
    "{bundle.return_count}",
    route,
  ]
}

fn describe_fate(fate: Fate) -> Text {
  match fate {
    :delivered(tick) => "delivered at {tick}"
    :held(node) => "held by {node}"
    :dropped(node, drop) => "dropped by {node} at {drop.tick}"
    :on_link(_) => "dropped in flight"
  }
}

// The ticks from the bundle's creation to its delivery, if it has been delivered.
fn delivery_time(bundle: Bundle, now: Tick) -> Int? {
  claim (result is none)
    == every hop in bundle.hops { hop.to != bundle.destination or hop.arrives > now }
  claim if result is some(ticks) {
    ticks > 0 and is_delivered_at(bundle, bundle.created + ticks)
  }

  if bundle.fate(now) is :delivered(tick) { tick - bundle.created } else { none }
}

// `times` has the delivery time of each bundle that was delivered.
type Totals { created: Int, times: List<Int>, held: Int, dropped: Int }
  // Each bundle is counted under just one fate.
  claim @times.size + @held + @dropped == @created

fn Totals.of(bundles: Map<Name, Bundle>, now: Tick) -> Totals {
  spec entries = bundles.entry_list()
  claim result.created == bundles.size
  claim result.times.size == entries.count(entry => entry.value.fate(now) is :delivered(_))
  claim result.held == entries.count(entry => entry.value.fate(now) is :held(_))

  Totals {
    created: bundles.size,
    times: bundles.filter_map((_, bundle) => delivery_time(bundle, now)),
    held: bundles.count((_, bundle) => bundle.fate(now) is :held(_)),
    dropped: bundles.count((_, bundle) => bundle.fate(now) is :dropped(_, _) | :on_link(_)),
  }
}

fn Totals.lines(self) -> Text {
  var lines =
    "Bundles: {@created} created, {@times.size} delivered, {@held} held, {@dropped} dropped\n"
  if @times.min() is some(shortest) and @times.max() is some(longest) {
    mean = (F64(@times.sum()) / F64(@times.size)).to_fixed(1)
    lines.add("Delivery time in ticks: shortest {shortest}, mean {mean}, longest {longest}\n")
  }

  lines
}
