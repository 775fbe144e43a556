// What spends a logger's allowance, and what refills it.
import exec { Script }
import server/scenarios { CommandResult, power_loss, run_command, set_disk_fault, wait, write_file }
import ../main { plant, with_plant }
import ./helpers/actions { signal_wrapper, start_plant, succeeds_quietly }
import ./helpers/observations { history_with, launches, launches_of }

with scenarios

fn allow_one_restart(steady_seconds: Int) {
  settings = "\"restarts\": 1, \"steady_seconds\": {steady_seconds}"
  write_file("plant/ring.json", plant.replace(`"restarts": 2`, settings))
}

// Returns what the history says of silo's second crash. Its one restart was spent on the first, and
// 3 s makes a steady run. The disk is full from partway through that run until after its end.
fn verdict_on_a_run(length: Duration, full_after: Duration) -> Text {
  allow_one_restart(steady_seconds: 3)
  Exec.register_once("log-silo", Script { code: 1 })
  Exec.register_once("log-silo", Script { steps: [:sleep(length)], code: 2 })
  succeeds_quietly("start plant")
  while launches_of("silo") < 2 { wait(100ms) }

  wait(full_after)
  set_disk_fault(:full, optional: true)  // A short run has been recorded by then.
  wait(length + 2s)
  set_disk_fault(:ok)
  wait(2s)
  history_with("silo: crashed")[1]
}

test "a logger that keeps crashing is given up on, and start leaves it so" {
  with_plant(() => {
    Exec.register("log-silo", Script { code: 3 })
    start_plant()
    wait(5s)
    expect history_with("crashed") == [
      "silo: crashed (exit code 3), restart 1 of 2 [silo]",
      "silo: crashed (exit code 3), restart 2 of 2 [silo]",
      "silo: crashed (exit code 3), given up [silo]",
    ]
    expect run_command("start plant") == CommandResult { stdout: "silo stays given up\n" }
    wait(3s)
    expect launches_of("silo") == 3
  })
}

test "a power cut spends no allowance" {
  with_plant(() => {
    start_plant()
    power_loss()
    start_plant()
    expect history_with("found down").size == 3 and history_with("crashed").is_empty()
    expect launches().size == 6
  })
}

test "resume takes up a mended command, and gives a new allowance" {
  with_plant(() => {
    Exec.register("log-broken", Script { runnable: false })
    write_file("plant/ring.json", plant.replace("log-silo", "log-broken"))
    start_plant()
    expect history_with("given up")
      == ["silo: crashed (can't start it: it isn't a program), given up [silo]"]

    write_file("plant/ring.json", plant)
    succeeds_quietly("resume plant silo")
    wait(2s)
    signal_wrapper("silo", :kill)
    wait(2s)
    expect history_with("died") == ["silo: crashed (its wrapper died), restart 1 of 2 [dryer]"]
  })
}

test "crashes that come after steady runs never use up the allowance" {
  with_plant(() => {
    allow_one_restart(steady_seconds: 2)
    Exec.register("log-silo", Script { steps: [:sleep(3s)], code: 1 })
    start_plant()
    wait(11s)
    expect history_with("crashed")
      == List.filled(3, Text("silo: crashed (exit code 1), restart 1 of 1 [silo]"))
  })
}

test "a steady run refills the allowance though the disk was full at the time" {
  with_plant(() => {
    expect verdict_on_a_run(length: 1m, full_after: 2s)
      == "silo: crashed (exit code 2), restart 1 of 1 [silo]"
  })
}

test "a run's length decides whether it refills the allowance, whenever the disk fills" {
  set_time_limit(120s)

  // The disk fills before the logger counts as running, before it's steady, or after that.
  full_after = each(0s, 2s, 4s)
  length = each(500ms, 2900ms, 4100ms, 7s)
  with_plant(() => {
    verdict = if length < 3s { "given up" } else { "restart 1 of 1" }
    expect verdict_on_a_run(length, full_after) == "silo: crashed (exit code 2), {verdict} [silo]"
  })
}

test "a steady run isn't counted again for a start that fails" {
  with_plant(() => {
    allow_one_restart(steady_seconds: 2)
    Exec.register_once("log-silo", Script { steps: [:sleep(3s)], code: 1 })
    Exec.register("log-silo", Script { runnable: false })
    start_plant()
    wait(5s)
    expect history_with("crashed") == [
      "silo: crashed (exit code 1), restart 1 of 1 [silo]",
      "silo: crashed (can't start it: it isn't a program), given up [silo]",
    ]
  })
}
