// rehearse PLAN
import cli
import io
import system
import ./plan

// Reads a contact plan.
data Options { plan: cli.File }

Options is cli.Cli { plan as "PLAN" }

fn refuse(message: Str) -> u8 { io.report(2, "rehearse: {system.unquoted_line(message)}") }

fn main() -> u8 {
  options = cli.read<Options>("rehearse") catch e { return cli.report(e) }
  text = io.read_text(options.plan.path()) catch e { return refuse(e.unquoted()) }
  contact_plan = plan.parse(text) catch e {
    place = if e.line is some(line) { "{options.plan}:{line}" } else { "{options.plan}" }
    return refuse("{place}: {e.reason}")
  }

  Console.print("The plan runs from tick 0 to tick {contact_plan.last_tick()}.")
  0
}
