// Runs the real main with the random nodes, and judges its report.
import sim
import server/scenarios { CommandResult }
import /src/main
import ./random_nodes { Nodes, RandomNodes, run_node, written }
import ./random_plan { names }

with scenarios, Nodes = RandomNodes.new()

fn no_bundle_has_vanished() -> Bool { Nodes.has_each_bundle_once() }

// Plays the nodes' plan, and checks the rules that hold however the rehearsal ends.
pub fn rehearse(seed: u64, play: fn() -> CommandResult) -> CommandResult {
  var outcome = CommandResult {}
  files: [(Str, [u8])] = [("plan", Nodes.draw_plan(seed))]
  scenarios.run(main.main, autostart: false, files: files, other_programs: run_node, () => {
    outcome = always(no_bundle_has_vanished, play)
  })

  expect before Nodes.told(_, tick, _) {
    tick == 0 or every name in names { Nodes.acknowledges(name, tick - 1) returned _ }
  }

  outcome
}

// The report's lines, without the spaces that align them.
fn lines_of(report: Str) -> List<Text> { report.lines().map(line => line.words().list().join(" ")) }

// The lines that say how the rehearsal ended, and all that follow them.
pub fn parts_of(report: Str) -> (List<Text>, List<Text>) {
  (ending, some(tables)) = report.cut_text("\n\n") else panic("there's no report")
  (lines_of(ending), lines_of(tables))
}

pub fn expect_finished(outcome: CommandResult) {
  now = Nodes.plan.last_tick()
  expect outcome.exit_code == 0
  expect names.all(name => Nodes.latest_tick.get(name) == now)
  (ending, tables) = parts_of(outcome.stdout)
  expect ending == ["The rehearsal finished at tick {now}."]
  expect tables == Nodes.model().table_lines(now, heard: names)
}

// The tick that the report's first line gives. Every earlier one has to have been answered by all.
pub fn check_final_tick(line: Str) -> Int {
  now = line.cut_last(' ').1?.trim_suffix(".").to_int() else panic("it doesn't give the tick")
  expect names.all(name => now == 0 or written(name, now - 1) != :no)
  expect Nodes.latest_tick.all((_, tick) => tick <= now)
  now
}

// After a signal, any of the answers to the last tick may still have been in their pipes.
pub fn expect_report_after_signal(report: Str) {
  (ending, tables) = parts_of(report)
  now = check_final_tick(ending[0])
  var groups: List<List<Text>> = [[]]
  for name in names.filter(name => written(name, now) != :no) {
    groups += groups.map(group => group + [name])
  }

  expect groups.any(heard => tables == Nodes.model().table_lines(now, heard))
}

// Holds up the whole machine for `length`, once the rehearsal has run for `after`.
pub data Stall { after: Tenths, length: Seconds }

pub type Tenths = Int where 0 <= it <= 30
pub type Seconds = Int where 0 <= it <= 60
