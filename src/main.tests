// These tests run the real main on a simulated machine.
import server/scenarios { CommandResult, run_command, write_file }

with scenarios

const plant = """
  \{"loggers": [
    \{"name": "dryer", "command": ["log-dryer"], "needs": ["bus"], "restarts": 2},
    \{"name": "bus", "command": ["log-bus"]},
    \{"name": "silo", "command": ["log-silo"], "restarts": 2}
  ]}
  """

fn with_plant(scene: fn()) {
  scenarios.run(main, autostart: false, files: [("plant/ring.json", plant)], scene)
}

test "check prints the order, or says what's wrong" {
  with_plant(() => {
    expect run_command("check plant") == CommandResult { stdout: "bus\ndryer\nsilo\n" }

    write_file("plant/ring.json", plant.replace(`["bus"]`, `["buss"]`))
    expect run_command("check plant") == CommandResult {
      exit_code: 1,
      stderr: "logring: plant/ring.json: dryer needs buss, which isn't listed\n",
    }

    expect run_command("check nowhere").exit_code == 1
    expect run_command("check").exit_code == 2
  })
}
