// The tests here are about the command line. They and those in end_to_end/ run the real main
// against two fake services, on a simulated network and clock, with the helpers in testing/.
import server/scenarios { Peers, peer_address, run_command }
import ./testing/command { best }
import ./testing/fake_services { Rankings }
import ./testing/sample_files { closed_ports }

with scenarios
with Peers = Rankings {}

pub fn with_services(story: fn()) {
  for name in ["quality", "punctuality"] { _ = peer_address(name) }
  scenarios.run(main, autostart: false, story)
}

test "bad options are refused before any request" with Peers = Rankings {} {
  with_services(() => {
    for options in [
      "--quality-weight 0 --punctuality-weight 0",
      "--quality-weight -1",
      "--quality-weight 1001",
      "--quality-weight 0.0001",
      "--top 0",
      "--allowance -1",
      "--timeout 0s",
    ] {
      expect best(options).exit_code == 2
    }

    expect run_command("--quality ftp://a --punctuality b").exit_code == 2
    expect Peers.requests == 0
  })
}

test "the weights can't both be 0" {
  with_services(() => {
    run = run_command("{closed_ports} --quality-weight 0 --punctuality-weight 0")
    expect run.exit_code == 2 and run.stdout == "" and run.stderr.contains("weights")
  })
}

test "--as-saved needs a file" {
  with_services(() => {
    run = run_command("{closed_ports} --as-saved")
    expect run.exit_code == 2 and run.stdout == "" and run.stderr.contains("needs --saved")
  })
}

test "the help describes --both-scores" {
  with_services(() => {
    line = run_command("--help").stdout.lines().filter(each => each.contains("--both-scores"))
    expect line is [only] and only.contains("each winner's quality and punctuality")
  })
}
