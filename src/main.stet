// coresplit [FILE]
//
// Reads the tasks from the named file, or from standard input, and prints a plan and its timeline.
import cli
import io
import system
import ./assignment
import ./chart
import ./endings
import ./layout { Layout }
import ./output
import ./pieces { Piece, PieceLimit }
import ./planner
import ./plans
import ./run_list
import ./simulation
import ./workload

part input

// Packs periodic tasks onto cores. FILE has lines such as `cores 2` and
// `task lidar cost 6 period 10`. The timeline covers the longest period, or 100 of the shortest if
// that's less.
data Options {
  file: cli.FileOrDash?,
  until: simulation.Time?,   // end the timeline at this time instead, or 0 for none
  runs: Bool,                // also list every run in the timeline, with its exact times
  effort: Size = 1_000_000,  // the most checkpoints that one demand test may look at
  pieces: PieceLimit = 2,    // the most pieces that one task may have
}

Options is cli.Cli { file as "FILE" }

table Exit    | code: u8 {
  no_plan     | 1
  bad_input   | 2
  undecided   | 3
  output_lost | 4
}

data Failure { exit: Exit, message: Text }

fn print(plan: Layout, until: simulation.Time, has_runs: Bool) {
  assignment.print(plan)
  if until == 0 or plan.core_count() == 0 { return }
  output.print("\n")
  chart.print(plan, until)
  if has_runs {
    output.print("\n")
    run_list.print(plan, until)
  }
}

fn run(options: Options) {
  // What's printed is the plan that was made for the tasks and the cores that were read.
  claim before print(shown, _, _) {
    any read_workload(_) returned given { shown.given == given }
      and any planner.plan(tasks, cores, _, limit, pins) returned made {
        tasks == shown.given.tasks
          and cores == shown.given.cores
          and pins == shown.given.pins
          and limit == options.pieces
          and made.is_for(tasks)
          and shown.pieces == made.pieces(tasks)
          and shown.splits == made.splits
      }
  }

  // In what's printed, each pinned task is whole, and on the core that was named.
  claim before print(shown, _, _) {
    every position, task in shown.given.tasks {
      if shown.given.pins.core_of(position) is some(core) {
        shown.pieces.has(Piece.whole(task, core))
      }
    }
  }

  given = read_workload(options.file)
  plan = planner.plan(
    given.tasks, given.cores, options.effort, options.pieces, given.pins,
  ) catch e {
    fail match e {
      planner.TooMuchLoad(_) => Failure { exit: :no_plan, message: assignment.explain_load(given) }
      plans.NoPlan(stuck) => Failure {
        exit: if stuck.is_undecided { :undecided } else { :no_plan },
        message: assignment.explain(given, stuck),
      }
    }
  }

  laid_out = Layout.new(given, plan)
  until = options.until else chart.default_length(laid_out.given.tasks)
  print(laid_out, until, options.runs) catch e {
    fail Failure { exit: :output_lost, message: "the output is incomplete: {e.text()}" }
  }
}

fn main() -> u8 {
  options = cli.read<Options>("coresplit") catch e { return cli.report(e) }
  run(options) catch failure {
    return io.report(failure.exit.code, "coresplit: {system.unquoted_line(failure.message)}")
  }

  0
}
