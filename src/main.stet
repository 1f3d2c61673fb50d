// rehearse PLAN [--deadline DURATION] [--max-answer BYTES]
//
// Exits with 0 if the rehearsal finished, 1 if a node stopped it, 2 if the plan or an option is
// wrong, and 3 if the report couldn't be written.
import cli
import io
import sockets
import system
import tasks
import ./plan
import ./rehearsal
import ./report

// Runs each node of a contact plan as a process, and plays the plan on a shared virtual clock.
data Options {
  plan: cli.File,
  deadline: Deadline = 10s,            // the real time that nodes have to acknowledge each tick
  max_answer: ByteLimit = 64_000_000,  // the longest line that a node may print
}

Options is cli.Cli {
  plan as "PLAN", deadline as "--deadline DURATION", max_answer as "--max-answer BYTES"
}

type Deadline = Duration where it > 0s, "has to be more than 0s"
type ByteLimit = Int where 1 <= it <= system.no_limit

fn complain(exit_code: u8, message: Str) -> u8 {
  io.report(exit_code, "rehearse: {system.unquoted_line(message)}")
}

// Signals are caught, with no time limit, from before the nodes start until the report is written.
claim before sockets.until_signal(caught, time_limit, _) {
  caught == [:int, :term, :hup] and time_limit == forever and not sockets.until_signal called
}

claim before rehearsal.run(_, _, _) inside sockets.until_signal { true }
claim before io.write_stdout(_) inside sockets.until_signal { rehearsal.run returned _ }

fn main() -> u8 {
  // What's printed is the report of the rehearsal, and exit code 3 is the only way to go without
  // it.
  claim before io.write_stdout(bytes) {
    last rehearsal.run returned outcome and bytes == report.text(outcome).bytes
  }

  claim rehearsal.run never called or result == 3 or io.write_stdout returned _

  // A rehearsal that didn't finish never looks like a success.
  claim every rehearsal.run(_, _, _) returned outcome {
    result != 0 or outcome.ending is :finished(_)
  }

  options = cli.read<Options>("rehearse") catch e { return cli.report(e) }
  text = io.read_text(options.plan.path()) catch e { return complain(2, e.unquoted()) }
  contact_plan = plan.parse(text) catch e {
    place = if e.line is some(line) { "{options.plan}:{line}" } else { "{options.plan}" }
    return complain(2, "{place}: {e.reason}")
  }

  // A signal only cuts the rehearsal short, so its bundles are still accounted for.
  (exit_code, received) = sockets.until_signal([:int, :term, :hup], forever, () => {
    outcome = rehearsal.run(contact_plan, options.deadline, options.max_answer)
    tasks.uncanceled(forever, () => io.write_stdout(report.text(outcome)))
    u8(if outcome.ending is :finished(_) { 0 } else { 1 })
  }) catch e {
    return complain(3, "the report was lost: {e}")
  }

  if received is some(signal) { Signals.exit_with_signal(signal) }
  exit_code
}
