// How long a command waits for a frozen wrapper, or for the records.
import server/scenarios { power_loss, set_disk_fault, start_command, wait, write_file }
import ../main { Device, with_plant }
import ./helpers/actions {
  Call, freeze_wrapper, kill_logger, signal_wrapper, start_plant, succeeds_quietly, thaw_wrapper,
  while_the_records_are_busy,
}
import ./helpers/observations { history_with, saved_records, state_of }

with scenarios

// The slow disk keeps its wrapper in the turn in which it reports the crash.
fn freeze_silo_in_its_turn() {
  set_disk_fault(:slow(1s))
  kill_logger("silo")
  wait(500ms)
  freeze_wrapper("silo")
  set_disk_fault(:ok)
}

test "frozen wrappers hold a command up for a few seconds in all" {
  call = each(Call.all)
  with_plant(() => {
    start_plant()
    for device in Device.all { freeze_wrapper(device.name) }
    expect start_command(call.words).wait_for_exit(3500ms) == 0
  })
}

test "a wrapper that's frozen in its turn makes a command fail within a few seconds" {
  call = each(Call.all)
  with_plant(() => {
    start_plant()
    freeze_silo_in_its_turn()
    command = start_command(call.words)
    expect command.wait_for_exit(6s) == 1
    expect command.stderr().contains("may be frozen")

    thaw_wrapper("silo")
    succeeds_quietly(call.words)
  })
}

test "a restart whose turn a frozen wrapper is keeping fails within a few seconds" {
  with_plant(() => {
    start_plant()
    freeze_silo_in_its_turn()
    command = start_command("restart plant bus")
    expect command.wait_for_exit(6s) == 1 and command.stderr().contains("may be frozen")
  })
}

fn start_while_the_records_are_busy(work: fn()) -> scenarios.HostProcess {
  var command: scenarios.HostProcess? = none
  while_the_records_are_busy(() => {
    command = start_command("start plant")
    work()
  })

  command else panic("it has been started")
}

test "start waits for as long as anyone but a wrapper has the records" {
  is_ring_up = each(false, true)
  with_plant(() => {
    start_plant()

    // A wrapper that's only waiting for a turn isn't keeping it.
    if is_ring_up { kill_logger("silo") } else { power_loss() }
    expect start_while_the_records_are_busy(() => wait(1m)).wait_for_exit(2s) == 0
  })
}

test "start waits for a wrapper's turn for as long as the records are being changed" {
  with_plant(() => {
    start_plant()
    freeze_silo_in_its_turn()
    command = start_command("start plant")
    for _ in 0..5 {
      wait(3s)
      saved = saved_records()
      write_file("plant/records.json", saved + "\n")
    }

    thaw_wrapper("silo")
    expect command.wait_for_exit(3s) == 0
  })
}

test "a repair that's waiting for a frozen new wrapper doesn't make start fail" {
  with_plant(() => {
    start_plant()
    signal_wrapper("silo", :kill)
    simulate(replay: "hangs(child_halfway, 1)", () => wait(500ms))
    expect start_command("start plant").wait_for_exit(4s) == 0
    wait(3s)
    expect state_of("silo") == "running" and history_with("crashed").size == 1
  })
}
