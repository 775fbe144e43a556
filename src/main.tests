// The plant that the tests in scenes/ run the real main on, in a simulated machine. Each file there
// has the tests of one rule, and scenes/helpers/ has what several of them use.
import exec { Script }
import io
import unix
import server/scenarios

with scenarios

pub const plant = """
  \{"loggers": [
    \{"name": "dryer", "command": ["log-dryer"], "needs": ["bus"], "restarts": 2},
    \{"name": "bus", "command": ["log-bus"]},
    \{"name": "silo", "command": ["log-silo"], "restarts": 2}
  ]}
  """

// Those loggers, in the order that they start in.
pub table Device | allowance: Int {
  bus            | 5
  dryer          | 2
  silo           | 2
}

// A wrapper notes the HOME that it has inherited, which stands for its loggers' whole environment.
fn wrapper_main(_program: Str) -> u8 {
  if Env.get("HOME") is some(home) {
    io.save("home-{unix.Process.pid()}", home, durable: false) catch e { panic("{e}") }
  }

  main()
}

// Each logger runs all season, unless the scene gives it another script.
pub fn with_plant(scene: fn()) {
  files: [(Str, [u8])] = [("plant/ring.json", plant)]
  scenarios.run(main, autostart: false, files: files, other_programs: wrapper_main, () => {
    for name in ["bus", "dryer", "silo"] {
      Exec.register("log-{name}", Script { steps: [:sleep(1000h)] })
    }

    scene()
  })
}
