// Edits the configuration at each moment of apply and pack.
import io
import json
import sim
import server/scenarios { remove_file, run_command }
import ./scenes {
  configure, contents_of, draw, exists, masters_config, names_here, on_machine, with_master,
}

type Edit = rewrite | replace | delete

// Unless it's deleted, the configuration then keeps every file.
fn Edit.make(self, config: Path) {
  keeping_all = json.encode(masters_config(keep: ["*"]))
  on_machine(() => match self {
    :rewrite => io.open_to_write(config).write_at(0, keeping_all)
    :replace => io.save(config, keeping_all)
    :delete => io.remove(config)
  })
}

fn count_icons(top: Path) -> Int { contents_of(top).count(entry => entry.contains(".png")) }

// Returns the configuration's path, and what a command needs to read that one.
fn each_config() -> (Path, Text) {
  if each(false, true) { ("slim.json", "--config slim.json") } else { ("icons/iconslim.json", "") }
}

test "whenever its configuration is edited, apply starts no more changes, and names it"
    with scenarios {
  set_time_limit(120s)
  (config, option) = each_config()
  (change, has_work) = (each(Edit.all), each(true, false))
  with_master([], () => {
    var operation = 0, has_been_read = false
    loop {
      operation += 1
      configure(masters_config(), "{config}")
      for (path, picture) in [("dark/16/pen.png", "a"), ("light/512/pen.png", "m")] {
        if has_work { draw(path, picture) } else if exists(path) { remove_file("icons/{path}") }
      }

      at_start = count_icons("icons")
      (result, at_edit) = sim.pause_at_file_operation(
        operation,
        1m,
        () => run_command("apply icons {option}"),
        _ => {
          change.make(config)
          count_icons("icons")
        },
      )

      // One change may have been under way.
      expect (at_edit else break) - count_icons("icons") <= 1
      if result.exit_code == 0 {
        expect not has_been_read and count_icons("icons") == at_start
      } else {
        expect result.exit_code == 1 and result.stderr.contains("{config}")
        has_been_read = true
      }
    }

    expect has_been_read
  })
}

test "if a master is kept before the copying ends, there's no pack without it" with scenarios {
  set_time_limit(120s)
  (config, option) = each_config()
  with_master([], () => {
    var operation = 0
    loop {
      operation += 1
      configure(masters_config(), "{config}")
      (result, copied) = sim.pause_at_file_operation(
        operation,
        1m,
        () => run_command("pack icons out {option}"),
        _ => {
          Edit.replace.make(config)
          count_icons(".") - count_icons("icons")
        },
      )

      if copied != 0 { break }
      if result.exit_code == 0 {
        expect count_icons("out") == count_icons("icons")
        on_machine(() => io.remove_tree("out"))
      } else {
        expect result.exit_code == 1 and result.stderr.contains("{config}")
        expect not names_here().has("out")
      }
    }
  })
}
