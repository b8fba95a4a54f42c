// The command, which runs a simulation and prints what each node does.
import cli
import io
import ./crowd { Crowd }
import ./network { Faults, Percent }
import ./report
import ./script
import ./world { World }

// Simulates a shared project list, whose clients show edits at once and hear the server's verdicts
// later.
data Options {
  seed: Int = 1,         // the same seed gives the same run
  loss: Percent?,        // percent of messages that are lost
  duplicates: Percent?,  // percent of messages that arrive twice
  jitter: u32?,          // the most milliseconds of extra delay, which reorders messages
  crashes: Percent?,     // percent of commands and patches that crash their node
  mode: Mode,
}

type Mode =
  | play(script: cli.FileOrDash)  // follow a script, by default with no random faults
  // make up users, by default with loss 20, duplicates 10, jitter 80 and crashes 2
  | random(Workload)

data Workload {
  clients: ClientCount = 3,  // how many users there are
  steps: u32 = 30,           // how many times one of them tries a command
  retries: Percent = 0,      // how often one who has kept work retries or discards some instead
}

type ClientCount = u16 where it > 0

Workload is cli.Cli {
  clients as "--clients N", steps as "--steps N", retries as "--retries PERCENT"
}

const rough_conditions = Faults { loss: 20, duplicates: 10, jitter: 80, crashes: 2 }

Options is cli.Cli {
  seed as "--seed N",
  loss as "--loss PERCENT",
  duplicates as "--duplicates PERCENT",
  jitter as "--jitter MS",
  crashes as "--crashes PERCENT",
  mode as "COMMAND"
}

fn Options.faults(self, defaults: Faults) -> Faults {
  Faults {
    loss: @loss else defaults.loss,
    duplicates: @duplicates else defaults.duplicates,
    jitter: @jitter else defaults.jitter,
    crashes: @crashes else defaults.crashes,
  }
}

// Takes `count` steps and then ends the run, printing as it goes. Returns the exit code.
fn print_run(take run: World, count: Int, step: fn(edit World, Int)) -> u8 {
  width = report.name_width(run.devices.keys())
  io.with_stdout(add => {
    for index in 0..count {
      step(edit run, index)
      add(report.transcript(run.take_entries(), width))
    }

    agreed = run.finish()
    add(report.transcript(run.take_entries(), width))
    add(report.summary(run, agreed))
  }) catch e {
    return io.report(101, "verdicts: the output is incomplete: {e}")
  }

  0
}

fn play(path: Path?, options: Options) -> u8 {
  source = io.reader_or_stdin(path).read_all() catch e { return io.report(2, "verdicts: {e}") }
  story = script.parse(source) catch mistake {
    return io.report(2, "verdicts: line {mistake.line_number}: {mistake.problem.message}")
  }

  start = World(story.clients, options.faults(Faults {}), options.seed)
  print_run(start, story.steps.size, (edit run, index) => story.steps[index].perform(edit run))
}

fn play_random(workload: Workload, options: Options) -> u8 {
  var users = Crowd(workload.clients, options.seed, workload.retries)
  start = World(users.names, options.faults(rough_conditions), options.seed)
  print_run(start, workload.steps, (edit run, _) => users.step(edit run))
}

fn main() -> u8 {
  options = cli.read<Options>("verdicts") catch e { return cli.report(e) }
  match options.mode {
    :play(file) => play(file.path(), options)
    :random(workload) => play_random(workload, options)
  }
}
