// Mistakes in the command's arguments, input, output and folder. The tests of its work are in
// scenes/, which has a file for each subject.
import server/scenarios {
  CommandResult, Peers, read_file, run_command, start_command, wait, write_file,
}
import ./samples { monday }
import ./scenes/support/apps { App, answers_in }
import ./scenes/support/fake_bank { FakeBank }
import ./scenes/support/operator { with_bank }

with scenarios

with Peers = FakeBank {}

// BANK_URL isn't set, so a complaint about that shows that the arguments were accepted.
fn expect_no_start(arguments: Str, complaint: Str) {
  scenarios.run(main, autostart: false, () => {
    run = run_command(arguments)
    expect run.exit_code == 2 and run.stdout == "" and run.stderr.contains(complaint)
  })
}

test "the folder has to be given" { expect_no_start("", "FOLDER") }

test "--requests, --per, --downloads and --overlap-days have ranges" {
  (option, complaint) = each(
    ("--requests 0", "--requests"),
    ("--downloads 1000001", "--downloads"),
    ("--per 745h", "--per"),
    ("--overlap-days 0", "--overlap-days"),
    ("--per 744h --requests 1000000 --downloads 1000000 --overlap-days 36500", "BANK_URL"),
  )
  expect_no_start("feeds {option}", complaint)
}

test "--full-every takes a length of time" {
  (option, complaint) = each(
    ("--full-every soon", "length"),
    ("--full-every=-1s", "length"),
    ("--full-every", "value"),
    ("--full-every 0s", "BANK_URL"),
  )
  expect_no_start("feeds {option}", complaint)
}

test "--wait-out takes a length of time" {
  (option, complaint) = each(
    ("--wait-out soon", "length"),
    ("--wait-out=-1s", "length"),
    ("--wait-out", "value"),
    ("--wait-out 0s", "BANK_URL"),
  )
  expect_no_start("feeds {option}", complaint)
}

test "--history-days is from 1 to 36,500, and may be less than --overlap-days" {
  (option, complaint) = each(
    ("--history-days 0", "--history-days"),
    ("--history-days 36501", "--history-days"),
    ("--history-days 36500", "BANK_URL"),
    ("--history-days 1 --overlap-days 30", "BANK_URL"),
  )
  expect_no_start("feeds {option}", complaint)
}

test "--hold takes a whole number of 1 or more, and may be repeated" {
  (option, complaint) = each(
    ("--hold 0", "--hold"),
    ("--hold -100", "--hold"),
    ("--hold 100 --hold 1.50", "integer"),
    ("--hold", "value"),
    ("--hold 100 --hold 17500", "BANK_URL"),
  )
  expect_no_start("feeds {option}", complaint)
}

test "the worker won't start if it can't tell how much of the allowance is left" {
  with_bank(() => {
    expect run_command("state") == CommandResult {}
    write_file("state/requests.json", "[")
    run = run_command("state")
    expect run.exit_code == 2
      and run.stderr.contains("requests.json")
      and run.stderr.contains("damaged")
  })
}

test "the worker stops when nobody reads its answers, though its input is still open" {
  with_bank(() => {
    Peers.cards["visa"] = []
    process = start_command("state")
    process.close_output()
    process.type_text(App {}.request())
    expect process.wait_for_exit(1m) == 3 and process.stderr().contains("answers were lost")
  })
}

test "a bad line gets its own answer, and the others are still served" {
  with_bank(() => {
    Peers.cards["visa"] = []
    run = run_command("state", input: concat(["\n", [0xff], "\n", App {}.request()]))
    expect answers_in(run.stdout) is [:invalid(bad), :current(_)] and bad.line == 2
    expect run.exit_code == 1
  })
}

test "a damaged or misplaced file is reported, and left as it is" {
  contents = each(
    "",
    `{"card":"visa","log":[`,
    `{"card":"amex"}`,
    `{"card":"visa","log":[{"type":"removed","id":1}],"next_id":2,"checksums":{"1":"00"}}`,
  )
  with_bank(() => {
    Peers.cards["visa"] = monday()
    expect run_command("state") == CommandResult {}
    write_file("state/cards/visa.json", contents)
    run = run_command("state", input: App {}.request())
    expect answers_in(run.stdout) is [:unavailable(_)]
      and run.stderr.contains("card visa: its file")
    expect run.exit_code == 1 and read_file("state/cards/visa.json") == contents
  })
}

test "a second worker can't use the same folder" {
  with_bank(() => {
    first = start_command("state")
    wait(1s)
    expect run_command("state")
      == CommandResult { exit_code: 2, stderr: "statement-feed: another worker has that folder\n" }
    first.close_input()
    expect first.wait_for_exit(1s) == 0
  })
}
