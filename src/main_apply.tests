// Runs apply, alone, beside other commands and on a disk that fails.
import server/scenarios {
  CommandResult, check_concurrent, main_host, read_file, run_command, write_file,
}
import ./config { Config, Theme }
import ./fixtures { config_json }
import ./scenes { draw, exists, masters_config, printed, refused, with_config, with_three_themes }

// Returns the bytes that each listed lookup gives. The command refuses if any link is bad.
fn pictures() -> List<Text> {
  var found = List<Text>()
  for theme in ["light", "dark", "contrast"] {
    for query in [
      "edit-copy --size 16",
      "edit-copy --size 32",
      "brush --size 16",
      "brush --size 32",
    ] {
      result = run_command("lookup icons {query} --theme {theme}")
      expect result.exit_code == 0
      path = result.stdout.lines()[0].words().last() else panic("it prints a path")
      found.push(read_file("icons/{path}") else panic("{path} can't be read"))
    }
  }

  found
}

// Adds a copy that can only go after the picture that it hides, which is in another folder.
fn draw_hidden_picture() {
  draw("dark/16/edit-copy.png", "pencil")
  draw("dark/32/edit.png", "hidden")
}

table Concurrent | arguments: Str {
  apply          | "apply icons"
  plan           | "plan icons"
}

test "apply makes the changes that plan showed, and then there's nothing to do" with scenarios {
  with_three_themes(() => {
    before = pictures()
    preview = run_command("plan icons").stdout
    expect exists("contrast/16/edit-copy.png")
    expect run_command("apply icons") == CommandResult {
      stdout: preview.replace("Would remove", "Removed").replace("and link ", "and linked "),
    }

    expect pictures() == before
    expect not exists("contrast/16/edit-copy.png") and not exists("light/16/edit-copy.png")
    expect run_command("lookup icons brush --theme dark --size 16").stdout
      .starts_with("uses dark/16/brush.png -> light/16/brush.png\n")
    write_file("icons/contrast/.gitkeep", "")
    expect run_command("apply icons")
      == printed(["Checked 12 lookups, of which 0 found nothing.", "There's nothing to slim."])
  })
}

test "apply reports all that it did, and lookup and why then see the new link" with scenarios {
  var config = Config { ..masters_config(), names: ["nib", "pen"] }
  config.themes["contrast"] = Theme { parents: ["light"], optional: true }
  with_config(config, () => {
    for path in ["light/16/pen.png", "light/16/nib.png", "dark/16/pen.png"] { draw(path, "a") }
    for name in ["pen", "nib"] { draw("contrast/16/{name}.png", "b") }
    write_file("icons/light/512/pen.png", "m".repeat(300))
    expect run_command("apply icons") == printed([
      "Changes:",
      "  remove dark/16/pen.png: light/16/pen.png stands in",
      "  remove light/512/pen.png: no lookup reaches it, and NO COPY of its picture stays",
      "  link   light/16/nib.png to light/16/pen.png",
      "",
      "Surprising survivors:",
      "  contrast/16/nib.png stays.",
      "    If it went, nib in contrast at 16@1x would find light/16/nib.png, which is another picture.",
      "    contrast/16/pen.png has the same bytes, but the copies that lookups try only stay in optional themes.",
      "  contrast/16/pen.png stays.",
      "    If it went, pen in contrast at 16@1x would find light/16/pen.png, which is another picture.",
      "    contrast/16/nib.png has the same bytes, but the copies that lookups try only stay in optional themes.",
      "",
      "Needed but left empty, so add a file if git has to keep them:",
      "  dark",
      "",
      "Checked 6 lookups, of which 0 found nothing. No answer changes.",
      "Removed 2 of 6 icons and linked 1, saving 493 of 800 bytes (61%).",
    ])
    expect run_command("lookup icons nib --theme contrast --size 16 --without contrast")
      == printed(["uses light/16/nib.png -> light/16/pen.png"])
    expect run_command("why icons light/16/nib.png") == printed([
      "light/16/nib.png stays.",
      "  If it went, nib in light at 16@1x would find nothing.",
      "  It's already a link.",
    ])
  })
}

test "a misspelled field or theme folder stops apply" with scenarios {
  with_config(masters_config(), () => {
    for theme in ["light", "drak"] { draw("{theme}/16/pen.png", "a") }
    expect run_command("apply icons")
      == refused(1, "the theme dark needs a folder of its own, even if that's empty")
    write_file("icons/iconslim.json", config_json.replace("optional", "optinal"))
    result = run_command("apply icons")
    expect result.exit_code == 2 and result.stdout == "" and result.stderr.contains("optinal")
  })
}

test "whatever fails during apply, no picture changes, and another run finishes" with scenarios {
  with_three_themes(() => {
    draw_hidden_picture()
    before = pictures()
    simulate(() => _ = run_command("apply icons"))
    expect pictures() == before
    expect run_command("apply icons").exit_code == 0
    expect pictures() == before
    expect run_command("plan icons").stdout.ends_with("There's nothing to slim.\n")
    expect not exists("dark/16/.iconslim-draft") and not exists("dark/16/edit-copy.png")
  })
}

test "apply says how far it got if the disk can't make links" with scenarios {
  with_three_themes(() => {
    before = pictures()
    main_host().edit_disk(disk => disk.supports_links = false)
    result = run_command("apply icons")
    expect result.exit_code == 1 and result.stderr.contains("stopped after 2 changes")
    expect pictures() == before
  })
}

test "two commands at once act as if one ran after the other" with scenarios {
  set_time_limit(120s)
  with_three_themes(
    () => check_concurrent(each(Concurrent.all).arguments, each(Concurrent.all).arguments)
  )
}
