// Opening, checking and saving the file of answers.
import sim
import tasks
import server/scenarios { CommandResult, Peers, main_host, remove_file, run_command, write_file }
import ../main { with_services }
import ../testing/command { best, fill_disk, offline, saved, saved_answers, saving }
import ../testing/fake_services { Rankings }
import ../testing/reports { expect_no_harm, places_in, rows }
import ../testing/sample_files { closed_ports, half_read }
import ../testing/samples { acme_slips, late_leaders, six, slipped }

with scenarios
with Peers = Rankings {}

// ## Opening

test "a missing file holds nothing, and isn't made for nothing" {
  with_services(() => {
    expected = """
      Not final: the allowance ran out. These could be among the best 2.

      contender              score
      (anyone not yet seen)  any

      Editions: quality (unread), punctuality (unread)
      Requests: 0 of 0 (0 pages, 0 lookups)
      Reused: 0 pages, 0 lookups

      """
    expect offline("--top 2 --allowance 0", none)
      == CommandResult { exit_code: 1, stdout: expected }
  })
}

fn refusal(reason: Str) -> CommandResult {
  CommandResult { exit_code: 2, stderr: "best-ten: read.json can't be used: {reason}\n" }
}

test "a file that can't be used is refused, with its name and the reason" {
  options = each("--top 2", "--as-saved --top 2")
  with_services(() => {
    swapped = "--quality http://127.0.0.1:9/punctuality --punctuality http://127.0.0.1:9/quality"
    expect offline(options, urls: swapped)
      == refusal("its quality ranking was saved from another URL")
    expect offline(options, half_read.replace(`"week-1", "id"`, `"week-2", "id"`)) == refusal(
      "its punctuality ranking can't be right: its answers are from more than one edition"
    )

    expect offline(options, `{"name": "shop"}`)
      == refusal("it has a name other than quality and punctuality")

    write_file("read.json", half_read)
    main_host().edit_disk(disk => disk.denied = ["read.json"])
    expect run_command("{closed_ports} --saved read.json {options}") == refusal("access is denied")
  })
}

// ## Checking its editions

fn disk_changes() -> Int { main_host().edit_disk(disk => disk.changes_tried) }

test "a second run only pays for its checks, and writes nothing"
    with Peers = Rankings { suppliers: late_leaders() } {
  with_services(() => {
    first = saving("--top 2")
    expect first.stdout == best("--top 2").stdout + "Reused: 0 pages, 0 lookups\n"
    expect saved_answers() == [
      "quality 0 e0",
      "quality 2 e0",
      "punctuality 0 e0",
      "punctuality acme e0",
      "punctuality bolt e0",
    ]

    Peers.rewind()
    Peers.page_size = each(1, 2)
    changes = disk_changes()
    second = saving("--top 2")
    expect second.exit_code == 0 and rows(second) == rows(first)
    expect second.stdout.ends_with(
      "Requests: 2 of 500 (2 pages, 0 lookups)\nReused: 3 pages, 2 lookups\n"
    )
    expect Peers.asked == ["quality 0 any", "punctuality 0 any"] and disk_changes() == changes
  })
}

test "a ranking that this run doesn't use isn't checked, and stays in the file"
    with Peers = Rankings { suppliers: six() } {
  with_services(() => {
    _ = saving("--top 2 --allowance 2")
    run = saving("--top 3 --punctuality-weight 0")
    expect run.exit_code == 0 and run.stdout.contains("quality e0, punctuality (unread)")
    expect run.stdout.ends_with("(2 pages, 0 lookups)\nReused: 1 page, 0 lookups\n")
    expect saved_answers() == ["quality 0 e0", "quality 2 e0", "punctuality 0 e0"]
  })
}

test "a check that's longer than the saved pages is used and saved, with no entry paged twice"
    with Peers = Rankings { suppliers: six() } {
  with_services(() => {
    _ = saving("--allowance 1")
    Peers.page_size = 5
    run = saving("--allowance 1")
    expect run.stdout.contains("edge") and run.stdout.ends_with("Reused: 1 page, 0 lookups\n")
    expect saved().quality is some(ranking)
      and ranking.pages.map(page => (page.offset, page.entries.size)) == [(0, 2), (2, 3)]
  })
}

test "a check that finds a new edition starts that ranking anew, even if the old one is kept"
    with Peers = Rankings {
      suppliers: six(),
      revisions: [acme_slips(4)],
      keeps_old_editions: true,
    } {
  with_services(() => {
    _ = saving("--top 2")
    run = saving("--top 2 --allowance 1")
    expect run.stdout.contains("Editions: quality e1, punctuality (unread)")
    expect not run.stdout.contains("acme") and run.stdout.ends_with("Reused: 0 pages, 0 lookups\n")
    expect saved_answers().filter(name => name.starts_with("quality")) == ["quality 0 e1"]
    expect saved().punctuality is not none
    expect places_in(saving("--top 2")) == ["1 bolt", "1 cogs"]
  })
}

test "a saved ranking that a later answer shows to be old is dropped from the file"
    with Peers = Rankings { suppliers: six(), revisions: [acme_slips(2)] } {
  with_services(() => {
    _ = saving("--top 2 --allowance 2")
    run = saving("--top 2 --as-saved --allowance 1")
    expect Peers.asked[2..] == ["quality 2 e0"] and saved_answers() == ["punctuality 0 e0"]
    expect run.stdout.contains("Editions: quality (unread), punctuality e0")
    expect run.stdout.ends_with("Reused: 1 page, 0 lookups (editions not checked)\n")
  })
}

test "a check that contradicts what's saved ends the search, and drops just that ranking"
    with Peers = Rankings { suppliers: six() } {
  with_services(() => {
    _ = saving("--top 2 --allowance 2")
    Peers.suppliers = slipped()
    run = saving("--top 2")
    expect run.exit_code == 3 and Peers.requests == 3 and saved_answers() == ["punctuality 0 e0"]
    expect run.stderr.contains("the quality service: a page doesn't match the ones that were saved")
    expect run.stdout.contains("quality (unread)") and run.stdout.ends_with("0 pages, 0 lookups\n")
  })
}

test "a check that has to be tried again still brings in what's saved"
    with Peers = Rankings { suppliers: late_leaders(), dropped: Set.of([5]) } {
  with_services(() => {
    _ = saving("--top 2")
    expect saving("--top 2").stdout.ends_with("(3 pages, 0 lookups)\nReused: 3 pages, 2 lookups\n")
  })
}

test "a saved ranking counts for nothing if its check fails, but stays in the file" {
  with_services(() => {
    expected = """
      Not final: the quality service failed. These could be among the best 2.

      contender              score
      (anyone not yet seen)  any

      Editions: quality (unread), punctuality (unread)
      Requests: 1 of 1 (1 page, 0 lookups)
      Reused: 0 pages, 0 lookups

      """
    run = offline("--top 2 --allowance 1")
    expect run.exit_code == 3 and run.stdout == expected and run.stderr.contains("quality")
  })
}

// ## Saves that fail

test "if saving fails, it makes no more requests, and reports what it has"
    with Peers = Rankings { suppliers: six() } {
  with_services(() => {
    _ = saving("--top 2 --allowance 1")
    fill_disk()
    run = saving("--top 2 --as-saved")
    expect run.exit_code == 4 and Peers.requests == 2 and saved_answers() == ["quality 0 e0"]
    expect run.stdout.starts_with("Not final: the file couldn't be saved. These could be among")
    expect rows(run)[0] == ["acme", "92.5"]
    expect run.stderr.starts_with("best-ten: read.json couldn't be saved: ")
  })
}

test "a final list whose last answer couldn't be saved isn't a success"
    with Peers = Rankings { suppliers: six() } {
  with_services(() => {
    fill_disk()
    run = saving("--top 1 --punctuality-weight 0")
    expect run.exit_code == 4
      and run.stdout.starts_with("Final")
      and rows(run) == [["1", "acme", "47.5"]]
  })
}

test "if a contradiction can't be dropped from the file, it gives both reasons"
    with Peers = Rankings { suppliers: six() } {
  with_services(() => {
    _ = saving("--allowance 2")
    Peers.suppliers = slipped()
    fill_disk()
    run = saving("")
    expect run.exit_code == 4 and run.stdout.starts_with("Not final: the file couldn't be saved.")
    expect run.stderr.contains("the quality service") and run.stderr.contains("couldn't be saved")
  })
}

// ## Runs that are killed, fail or overlap

test "whatever fails, the next run accepts the file, and at most the last request is lost"
    with Peers = Rankings { suppliers: late_leaders() } {
  with_services(() => {
    _ = simulate(() => saving("--top 2"))
    answered = Set.of(Peers.asked).size
    kept = saved_answers().size
    expect answered - 1 <= kept <= answered

    Peers.rewind()
    run = saving("--top 2 --as-saved")
    expect run.exit_code == 0 and places_in(run) == ["1 bolt", "2 acme"]
    expect Peers.requests == 5 - kept
  })
}

const rival_options: List<Text> = ["--top 2", "--top 3 --quality-weight 0.1", "--top 4 --as-saved"]

test "runs that overlap all succeed, and every answer that any of them got is kept"
    with Peers = Rankings { suppliers: late_leaders() } {
  with_services(() => {
    runs = simulate(only: [], () => tasks.map(rival_options, options => saving(options)))
    expect runs.all(run => run.exit_code == 0)
    expect saved_answers().sorted()
      == Set.of(Peers.asked.map(each => each.replace("any", "e0"))).keys().sorted()
  })
}

test "runs that overlap as editions change and things fail leave a file that gives a true report"
    with Peers = Rankings { suppliers: six(), revisions: [acme_slips(3)] } {
  Peers.keeps_old_editions = each(false, true)
  with_services(() => {
    _ = simulate(() => tasks.map(rival_options[..2], options => saving(options)))
    run = saving("--top 2 --as-saved")
    expect run.exit_code == 0
    expect_no_harm(run, (500, 500), 2)
  })
}

test "wherever a run is suspended, another waits at most 30 s for it, and it can still finish"
    with Peers = Rankings { suppliers: six() } {
  timeout = each("1s", "5m")
  with_services(() => {
    var held_up = 0
    for operation in 1..=35 {  // That covers making the file, and then replacing it.
      _ = remove_file("read.json")
      (suspended, meanwhile) = sim.pause_at_file_operation(
        operation,
        10m,
        () => saving("--top 2"),
        _ => {
          start = Clock.now()
          (saving("--top 3 --timeout {timeout}"), Clock.now() - start)
        },
      )

      expect suspended.exit_code == 0 and places_in(suspended) == ["1 acme", "2 bolt", "2 cogs"]
      (other, took) = meanwhile else panic("the first run was suspended")
      expect took < 30.5s  // The rest of the run takes a moment too.
      if other.exit_code == 0 { continue }

      held_up += 1
      expect other.exit_code == 4 and took >= 30s
      expect other.stdout.starts_with("Not final: the file couldn't be saved. These could be among")
      expect other.stderr == "best-ten: read.json couldn't be saved: another run is using it\n"
    }

    expect held_up > 0
  })
}
