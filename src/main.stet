// best-ten --quality URL --punctuality URL [OPTIONS]
//
// Finds the best suppliers by a weighted sum of their scores in two rankings, and stops reading as
// soon as nothing unread could change the list.
import cli
import client
import io
import settings
import system
import web { Http }
import ./knowledge { Weight, Weights }
import ./report
import ./saved_file { SavedFile }
import ./saved_form { Hashes }
import ./search { Goal, Outcome, Reuse, Services }
import ./service
import ./standings { Places }

// Finds the best suppliers by quality and punctuality, reading no more than it needs.
data Options {
  quality: cli.Setting,              // the service that ranks by quality
  punctuality: cli.Setting,          // the service that ranks by punctuality
  quality_weight: Weight = 0.5,      // what a quality score is multiplied by
  punctuality_weight: Weight = 0.5,  // what a punctuality score is multiplied by
  top: Places = 10,                  // how many places the list has
  allowance: Size = 500,             // the most requests to make
  timeout: Duration = 30s,           // how long to wait for each answer
  saved: cli.File?,                  // the file that keeps answers between runs
  as_saved: Bool,                    // use the saved answers without checking their editions
  both_scores: Bool,                 // show each winner's quality and punctuality
}
  where quality_weight > 0 or punctuality_weight > 0, "the weights can't both be 0",
    timeout > 0s, "--timeout must be more than 0",
    saved is not none or not as_saved, "--as-saved needs --saved"

Options is cli.Cli {
  quality as "--quality URL", punctuality as "--punctuality URL", saved as "--saved FILE"
}

table Exit        | code: u8 {
  final           | 0
  out_of_requests | 1
  bad_option      | 2
  file_refused    | 2
  service_failed  | 3
  output_lost     | 4
  not_saved       | 4
}

type BadUrl {}

fn connect(options: Options) -> Services {
  quality = settings.parse_url(options.quality.setting()) else fail BadUrl {}
  punctuality = settings.parse_url(options.punctuality.setting()) else fail BadUrl {}
  Services {
    quality: service.at(quality, options.timeout),
    punctuality: service.at(punctuality, options.timeout),
  }
}

// Several things can go wrong in one search, and the first that's listed here gives the exit code.
fn exit_after(outcome: Outcome, is_output_lost: Bool) -> Exit {
  if outcome.unsaved is not none { return :not_saved }
  if is_output_lost { return :output_lost }
  if outcome.failure is not none { return :service_failed }
  if outcome.verdict is :open(_) { return :out_of_requests }
  :final
}

fn complain(message: Str) { Log.line("best-ten: {system.unquoted_line(message)}") }

fn main() -> u8 {
  // There's one search, for what the buyer asked, and no other way to make a request.
  claim search.run.calls.size <= 1
  claim never uses network except [search.run]
  claim before search.run(_, goal, file) {
    any cli.read<Options>(_, _, _, _, _) returned options {
      goal.weights.quality == options.quality_weight
        and goal.weights.punctuality == options.punctuality_weight
        and goal.places == options.top
        and goal.allowance == options.allowance
        and (goal.reuse is :as_saved) == options.as_saved
        and (file is none) == (options.saved is none)
    }
  }

  claim before search.run(_, _, file) {
    if file is some(used) {
      last saved_file.open returned opened and identical(used, opened)
    }
  }

  // A file that's refused is left alone, with no request and no report.
  claim if saved_file.open failed _ {
    result == 2 and search.run never called and io.write_stdout never called
  }

  claim never uses files except [files.read, search.run]

  // A save that failed is never passed over.
  claim every search.run(_, _, _) returned outcome { outcome.unsaved is none or result == 4 }

  // What's printed is the report of that search.
  claim before io.write_stdout(printed) {
    any search.run(_, goal, _) returned outcome {
      any report.text(reported, reported_goal, _) returned words {
        identical(reported, outcome) and reported_goal == goal and printed == words.bytes
      }
    }
  }

  // Both scores are shown just when the buyer asked.
  claim before report.text(_, _, both_scores) {
    any cli.read<Options>(_, _, _, _, _) returned options { both_scores == options.both_scores }
  }

  // It only exits with 0 once it has printed a final list.
  claim if result == 0 {
    (any search.run(_, _, _) returned outcome { outcome.verdict is :final(_) })
      and io.write_stdout returned _
  }

  // And with 1 once it has printed the contenders that were left when the allowance ran out.
  claim if result == 1 {
    (any search.run(_, goal, _) returned outcome {
      outcome.verdict is :open(_) and outcome.spent.total() == goal.allowance
    }) and io.write_stdout returned _
  }

  options = cli.read<Options>("best-ten") catch e { return cli.report(e) }
  services = connect(options) catch _ {
    complain("--quality and --punctuality must each be an http or https URL")
    return Exit.bad_option.code
  }

  var file: SavedFile? = none, reuse = Reuse.nothing
  if options.saved is some(name) {
    hashes = Hashes.of(options.quality.text(), options.punctuality.text())
    file = saved_file.open(name.path(), hashes) catch flaw {
      complain("{name.text()} can't be used: {flaw.message}")
      return Exit.file_refused.code
    }

    reuse = if options.as_saved { :as_saved } else { :once_checked }
  }

  weights = Weights { quality: options.quality_weight, punctuality: options.punctuality_weight }
  goal = Goal { weights, places: options.top, allowance: options.allowance, reuse }

  outcome = with Http = client.new_pool(quiet: true) { search.run(services, goal, file) }
  var lost: io.Error? = none
  io.write_stdout(report.text(outcome, goal, options.both_scores)) catch e { lost = e }

  if lost is some(e) {
    complain("the output is incomplete: {e.text()}")
  } else if outcome.failure is some(failure) {
    complain("the {failure.side.name} service: {failure.trouble.message}")
  }

  if outcome.unsaved is some(flaw) and options.saved is some(name) {
    complain("{name.text()} couldn't be saved: {flaw.message}")
  }

  exit_after(outcome, is_output_lost: lost is not none).code
}
