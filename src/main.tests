// These tests run the real main on a simulated machine.
import server/scenarios { CommandResult, run_command, write_file }
import ./fixtures { config_json }

// Each picture is its word, padded to 100 bytes.
fn draw(path: Str, picture: Str) { write_file("icons/{path}", picture.pad_end(100)) }

fn with_icons(scene: fn()) {
  scenarios.run(main, autostart: false, files: [("icons/iconslim.json", config_json)], () => {
    draw("light/16/brush.png", "brush")
    draw("light/32/brush.png", "big brush")
    draw("light/16/edit.png", "pencil")
    draw("light/16/edit-copy.png", "pencil")
    draw("dark/16/brush.png", "brush")
    draw("dark/32/brush.png", "pale brush")
    draw("contrast/16/edit-copy.png", "pencil")
    scene()
  })
}

fn printed(lines: [Str]) -> CommandResult { CommandResult { stdout: lines.join("\n") + "\n" } }

fn refused(exit_code: Int, message: Str) -> CommandResult {
  CommandResult { exit_code, stderr: "iconslim: {message}\n" }
}

test "lookup shows the files that are tried" with scenarios {
  with_icons(() => {
    expect run_command("lookup icons edit-copy --theme contrast --size 32") == printed([
      "uses contrast/16/edit-copy.png",
      "then light/16/edit-copy.png",
      "then light/16/edit.png",
    ])
    expect run_command("lookup icons brush --theme light --size 16 --scale 2")
      == printed(["uses light/32/brush.png", "then light/16/brush.png"])
    expect run_command("lookup icons pen --theme dark --size 16") == printed(["finds nothing"])
  })
}

test "mistakes in the arguments and the configuration are reported" with scenarios {
  with_icons(() => {
    expect run_command("lookup icons pen --theme sepia --size 16")
      == refused(2, "there's no theme sepia")
    expect run_command("lookup icons pen --theme dark --size 16 --without light")
      == refused(2, "--without needs another theme that's optional, not light")
    expect run_command("lookup nowhere pen --theme dark --size 16")
      == refused(1, `"nowhere": no such file or folder`)

    write_file("other.json", config_json.replace("[16, 32]", "[]"))
    expect run_command("lookup icons pen --theme dark --size 16 --config other.json")
      == refused(2, `in the configuration, "sizes" is empty`)
  })
}

test "plan previews the changes and the savings" with scenarios {
  with_icons(() => {
    draw("light/16/pen\u{1b}.png", "pen")
    draw("light/32/edit.png", "old pencil")
    expect run_command("plan icons") == printed([
      "Changes:",
      "  remove contrast/16/edit-copy.png: light/16/edit-copy.png stands in",
      "  remove light/16/edit.png: no lookup reaches it",
      "  remove light/32/edit.png: no lookup reaches it, and NO COPY of its picture stays",
      "  link   dark/16/brush.png to light/16/brush.png",
      "",
      "Left alone, since no listed lookup tries them:",
      "  light/16/pen\u{fffd}.png",
      "",
      "Checked 12 lookups, of which 0 found nothing. No answer changes.",
      "Would remove 3 of 8 icons and link 1, saving 376 of 800 bytes (47%).",
    ])
  })
}

test "a configuration that matches no files changes nothing" with scenarios {
  with_icons(() => {
    write_file("icons/iconslim.json", config_json.replace("png", "svg"))
    expect run_command("plan icons")
      == printed(["Checked 12 lookups, of which 12 found nothing.", "There's nothing to slim."])
  })
}

test "why explains each file that's named" with scenarios {
  with_icons(() => {
    expect run_command("why icons dark/32/brush.png iconslim.json") == printed([
      "dark/32/brush.png stays.",
      "  If it went, brush in dark at 32@1x would find dark/16/brush.png, which is another picture.",
      "  No other icon file that stays has the same bytes.",
      "iconslim.json is left alone.",
      "  No listed lookup tries it.",
    ])
    expect run_command("why icons pen.png") == refused(2, "the icon folder has no file pen.png")
  })
}
