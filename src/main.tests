// These tests run the real main on a simulated machine.
import file_details
import json
import sim
import server/scenarios {
  CommandResult, check_concurrent, main_host, read_file, remove_file, run_command, start_command,
  write_file,
}
import ./config { Theme }
import ./fixtures { chain, three_themes }
import ./scenes {
  add_links, configure, contents_of, draw, exists, folders, keeps_no_file, masters_config,
  names_here, on_machine, only_light, pen_config, printed, refused, with_config, with_master,
  with_pens, with_three_themes,
}

test "lookup shows the files that are tried" with scenarios {
  with_three_themes(() => {
    expect run_command("lookup icons edit-copy --theme contrast --size 32") == printed([
      "uses contrast/16/edit-copy.png",
      "then light/16/edit-copy.png",
      "then light/16/edit.png",
    ])
    expect run_command("lookup icons edit-copy --theme contrast --size 32 --without contrast")
      == printed(["uses light/16/edit-copy.png", "then light/16/edit.png"])
    expect run_command("lookup icons brush --theme light --size 16 --scale 2")
      == printed(["uses light/32/brush.png", "then light/16/brush.png"])
    expect run_command("lookup icons pen --theme dark --size 16") == printed(["finds nothing"])
  })
}

test "mistakes in the arguments and the configuration are reported" with scenarios {
  with_three_themes(() => {
    expect run_command("lookup icons pen --theme sepia --size 16")
      == refused(2, "there's no theme sepia")
    expect run_command("lookup icons pen --theme dark --size 16 --without light")
      == refused(2, "--without needs a theme that's optional, not light")
    expect run_command("lookup nowhere pen --theme dark --size 16")
      == refused(1, `"nowhere": no such file or folder`)

    configure(Config { ..three_themes(), sizes: [] }, "other.json")
    expect run_command("lookup icons pen --theme dark --size 16 --config other.json")
      == refused(2, `in the configuration, "sizes" is empty`)
  })
}

test "help is printed, and a mistake in the command line points to it" with scenarios {
  with_three_themes(() => {
    help = run_command("plan --help")
    expect help.exit_code == 0 and help.stdout.starts_with("usage: iconslim plan [options] ICONS\n")
    expect run_command("plan icons --fast") == refused(2, "unknown option --fast (see --help)")
  })
}

test "plan previews the changes and the savings" with scenarios {
  with_three_themes(() => {
    draw("light/16/pen\u{1b}.png", "pen")
    draw("light/32/edit.png", "old pencil")
    expect run_command("plan icons") == printed([
      "Changes:",
      "  remove contrast/16/edit-copy.png: light/16/edit-copy.png stands in",
      "  remove light/16/edit.png: no lookup reaches it",
      "  remove light/32/edit.png: no lookup reaches it, and NO COPY of its picture stays",
      "  link   dark/16/brush.png to light/16/brush.png",
      "",
      "Left alone, since no listed lookup tries them:",
      "  light/16/pen\u{fffd}.png",
      "",
      "Needed but left empty, so add a file if git has to keep them:",
      "  contrast",
      "",
      "Checked 12 lookups, of which 0 found nothing. No answer changes.",
      "Would remove 3 of 8 icons and link 1, saving 376 of 800 bytes (47%).",
    ])
  })
}

test "a picture isn't called lost if a file that no lookup tries has it too" with scenarios {
  config = Config { ..pen_config(), themes: only_light(), sizes: [16], order: [:size] }
  with_config(config, () => {
    draw("light/16/pen.png", "small pen")
    draw("light/32/pen.png", "pen")
    (drawn, warning) = each(("pen", ""), ("nib", ", and NO COPY of its picture stays"))
    draw(each("light/32/nib.png", "sources/pen.orig"), drawn)
    expect run_command(each("plan icons", "apply icons")).stdout.lines()[1]
      == "  remove light/32/pen.png: no lookup reaches it{warning}"
  })
}

test "a configuration that matches no files changes nothing" with scenarios {
  with_three_themes(() => {
    configure(Config { ..three_themes(), extensions: ["svg"] })
    expect run_command("plan icons")
      == printed(["Checked 12 lookups, of which 12 found nothing.", "There's nothing to slim."])
  })
}

test "why explains each file that's named" with scenarios {
  with_three_themes(() => {
    expect run_command("why icons dark/32/brush.png iconslim.json") == printed([
      "dark/32/brush.png stays.",
      "  If it went, brush in dark at 32@1x would find dark/16/brush.png, which is another picture.",
      "  Of the files that lookups try, no other that stays has the same bytes.",
      "iconslim.json is left alone.",
      "  No listed lookup tries it.",
    ])
    expect run_command("why icons pen.png") == refused(2, "the icon folder has no file pen.png")
  })
}

// Returns the bytes that each listed lookup gives. The command refuses if any link is bad.
fn pictures() -> List<Text> {
  var found = List<Text>()
  for theme in ["light", "dark", "contrast"] {
    for query in [
      "edit-copy --size 16",
      "edit-copy --size 32",
      "brush --size 16",
      "brush --size 32",
    ] {
      result = run_command("lookup icons {query} --theme {theme}")
      expect result.exit_code == 0
      path = result.stdout.lines()[0].words().last() else panic("it prints a path")
      found.push(read_file("icons/{path}") else panic("{path} can't be read"))
    }
  }

  found
}

// Adds a copy that can only go after the picture that it hides, which is in another folder.
fn draw_hidden_picture() {
  draw("dark/16/edit-copy.png", "pencil")
  draw("dark/32/edit.png", "hidden")
}

test "apply makes the changes that plan showed, and then there's nothing to do" with scenarios {
  with_three_themes(() => {
    before = pictures()
    preview = run_command("plan icons").stdout
    expect exists("contrast/16/edit-copy.png")
    expect run_command("apply icons") == CommandResult {
      stdout: preview.replace("Would remove", "Removed").replace("and link ", "and linked "),
    }

    expect pictures() == before
    expect not exists("contrast/16/edit-copy.png") and not exists("light/16/edit-copy.png")
    expect run_command("lookup icons brush --theme dark --size 16").stdout
      .starts_with("uses dark/16/brush.png -> light/16/brush.png\n")
    write_file("icons/contrast/.gitkeep", "")
    expect run_command("apply icons")
      == printed(["Checked 12 lookups, of which 0 found nothing.", "There's nothing to slim."])
  })
}

test "whatever fails during apply, no picture changes, and another run finishes" with scenarios {
  with_three_themes(() => {
    draw_hidden_picture()
    before = pictures()
    simulate(() => _ = run_command("apply icons"))
    expect pictures() == before
    expect run_command("apply icons").exit_code == 0
    expect pictures() == before
    expect run_command("plan icons").stdout.ends_with("There's nothing to slim.\n")
    expect not exists("dark/16/.iconslim-draft") and not exists("dark/16/edit-copy.png")
  })
}

test "apply says how far it got if the disk can't make links" with scenarios {
  with_three_themes(() => {
    before = pictures()
    main_host().edit_disk(disk => disk.supports_links = false)
    result = run_command("apply icons")
    expect result.exit_code == 1 and result.stderr.contains("stopped after 2 changes")
    expect pictures() == before
  })
}

table Concurrent | arguments: Str {
  apply          | "apply icons"
  plan           | "plan icons"
}

test "two commands at once act as if one ran after the other" with scenarios {
  set_time_limit(120s)
  with_three_themes(
    () => check_concurrent(each(Concurrent.all).arguments, each(Concurrent.all).arguments)
  )
}

fn packed_pens() -> List<Text> {
  [
    "LICENSE: free",
    "dark is a folder",
    "dark/16 is a folder",
    "dark/32 is a folder",
    "iconslim.json: {json.encode(pen_config())}",
    "light is a folder",
    "light/16 is a folder",
    "light/16/pen.png: a",
    "light/32 is a folder",
    "light/32/pen.png: b",
  ]
}

test "plan --pack lists what's left out and what's left alone" with scenarios {
  var config = Config { ..pen_config(), names: ["brush", "pen"], folders: folders([16, 32, 512]) }
  config.themes["dark"] = Theme { parents: ["light"], optional: true }
  config.themes["contrast"] = Theme { parents: ["dark"] }
  with_config(config, () => {
    for (theme, name, small, large) in [
      ("light", "pen", "a", "b"),
      ("dark", "pen", "c", "d"),
      ("contrast", "pen", "c", "d"),
      ("light", "brush", "e", "f"),
      ("contrast", "brush", "e", "f"),
    ] {
      draw("{theme}/16/{name}.png", small)
      draw("{theme}/32/{name}.png", large)
    }

    draw("light/512/pen.png", "master")
    draw("light/16/old.png", "old")
    expect run_command("plan icons --pack") == printed([
      "Left out:",
      "  contrast/16/brush.png: light/16/brush.png stands in",
      "  contrast/32/brush.png: light/32/brush.png stands in",
      "  light/512/pen.png: no lookup reaches it",
      "",
      "Left alone, since no listed lookup tries them:",
      "  light/16/old.png",
      "",
      "Checked 16 lookups, of which 0 found nothing. No answer changes.",
      "Would pack 8 of 11 icons, saving 300 of 1,100 bytes (27%).",
    ])
  })
}

test "a pack's totals keep their form when there are no icons" with scenarios {
  with_pens(() => {
    configure(Config { ..pen_config(), extensions: ["svg"] })
    expect run_command("plan icons --pack") == printed([
      "Checked 4 lookups, of which 4 found nothing. No answer changes.",
      "Would pack 0 of 0 icons, saving 0 of 0 bytes (0%).",
    ])
  })
}

test "a file that can't be read is named, even if it isn't an icon" with scenarios {
  with_pens(() => {
    path = each("LICENSE", "dark/16/pen.png")
    on_machine(() => file_details.set_metadata(io.Folder.open_to_edit("icons"), path, mode: 0))
    expect run_command(each("plan icons --pack", "pack icons out"))
      == refused(1, "\"icons/{path}\": access is denied")
    expect names_here() == ["icons"]
  })
}

test "a link is packed and explained as the copy that takes its place" with scenarios {
  with_pens(() => {
    draw("dark/32/pen.png", "c")
    expect run_command("apply icons") == printed([
      "Changes:",
      "  link   dark/16/pen.png to light/16/pen.png",
      "",
      "Checked 4 lookups, of which 0 found nothing. No answer changes.",
      "Removed 0 of 4 icons and linked 1, saving 78 of 400 bytes (19%).",
    ])
    expect run_command("pack icons out") == printed([
      "Checked 4 lookups, of which 0 found nothing. No answer changes.",
      "Packed 4 of 4 icons, saving 0 of 400 bytes (0%).",
    ])
    expect contents_of("out").has("dark/16/pen.png: a")
    expect run_command("why icons dark/16/pen.png --pack") == printed([
      "dark/16/pen.png stays.",
      "  If it went, pen in dark at 16@1x would find dark/32/pen.png, which is another picture.",
      "  If all of pen in dark went, pen in dark at 32@1x would find light/32/pen.png, which is another picture.",
    ])
  })
}

test "why --pack explains files that go, stay or are left alone" with scenarios {
  with_pens(() => {
    expect run_command("why icons --pack dark/32/pen.png light/32/pen.png LICENSE") == printed([
      "dark/32/pen.png goes.",
      "  light/32/pen.png stands in, with the same bytes.",
      "light/32/pen.png stays.",
      "  If it went, pen in light at 32@1x would find light/16/pen.png, which is another picture.",
      "  If all of pen in light went, pen in light at 16@1x would find nothing.",
      "LICENSE is left alone.",
      "  No listed lookup tries it.",
    ])
    expect run_command("why icons dark/16 --pack")
      == refused(2, "the icon folder has no file dark/16")
  })
}

test "pack writes the copy that plan --pack showed, and changes nothing else" with scenarios {
  with_pens(() => {
    write_file("icons/.git/HEAD", "main")
    add_links(["dark/.iconslim-draft -> gone"])
    before = contents_of("icons")
    preview = run_command("plan icons --pack")
    expect names_here() == ["icons"]
    result = run_command("pack icons out")
    expect result == printed([
      "Left out:",
      "  dark/16/pen.png: light/16/pen.png stands in",
      "  dark/32/pen.png: light/32/pen.png stands in",
      "",
      "Checked 4 lookups, of which 0 found nothing. No answer changes.",
      "Packed 2 of 4 icons, saving 200 of 400 bytes (50%).",
    ])
    expect preview == CommandResult { stdout: result.stdout.replace("Packed", "Would pack") }
    expect contents_of("out") == packed_pens()
    expect contents_of("icons") == before and names_here() == ["icons", "out"]
    expect run_command("lookup out pen --theme dark --size 32")
      == printed(["uses light/32/pen.png", "then light/16/pen.png"])
    expect run_command("pack icons out") == refused(2, "out already exists")
  })
}

test "pack refuses a name that's taken, or that's inside the icon folder" with scenarios {
  with_pens(() => {
    write_file("file", "mine")
    on_machine(() => {
      io.make_folders("empty")
      file_details.make_symlink("icons", "alias")
      file_details.make_symlink("icons/new", "dangling")
      file_details.make_symlink("loop", "loop")
    })

    before = contents_of(".")
    for out in ["file", "file/", "empty", "dangling", "dangling/", "loop", ".", "icons", "alias"] {
      expect run_command("pack icons {out}") == refused(2, "{out} already exists")
    }

    for out in ["icons/light/out", "icons/new/out", "alias/out", "empty/../icons/out"] {
      expect run_command("pack {each("icons", "alias")} {out}")
        == refused(2, "{out} would be inside the icon folder")
    }

    expect run_command("pack icons new/out") == refused(1, "new/out: no such file or folder")
    expect contents_of(".") == before
  })
}

test "whatever fails during pack, OUT is whole or missing, and the next run tidies up"
    with scenarios {
  set_time_limit(120s)
  with_pens(() => {
    before = contents_of("icons")
    var result = CommandResult {}
    simulate(() => result = run_command("pack icons out"))
    is_made = names_here().has("out")
    if result.exit_code == 0 { expect is_made }
    if result.exit_code is 1 | 2 { expect is_made == result.stderr.contains("standard output") }
    if is_made { expect contents_of("out") == packed_pens() }
    expect run_command("pack icons out").exit_code == if is_made { 2 } else { 0 }
    expect contents_of("out") == packed_pens()
    expect contents_of("icons") == before and names_here() == ["icons", "out"]
  })
}

test "a pack that has been reported survives a power cut" with scenarios {
  with_pens(() => {
    expect run_command("pack icons out").exit_code == 0
    main_host().edit_disk(disk => disk.restart(each(0..10)))
    expect contents_of("out") == packed_pens()
  })
}

test "OUT stays if only the printing fails" with scenarios {
  with_pens(() => {
    process = start_command("pack icons out", has_piped_output: true)
    process.close_output()
    expect process.wait_for_exit(1m) == 1
    expect contents_of("out") == packed_pens()
  })
}

test "a folder of the user's isn't cleared, even if it's named like pack's own" with scenarios {
  with_pens(() => {
    write_file(".partial-tree-of-out/mine", "a drawing")
    expect run_command("pack icons out").exit_code == 0
    expect contents_of(".partial-tree-of-out") == ["mine: a drawing"]
  })
}

test "two packs at once act as if one ran after the other" with scenarios {
  set_time_limit(120s)
  with_pens(() => check_concurrent("pack icons out", "pack icons out", busy: ["busy"]))
}

test "a pack and an apply at once act as if one ran after the other" with scenarios {
  set_time_limit(120s)
  with_pens(() => {
    draw("dark/32/pen.png", "c")
    check_concurrent("pack icons out", "apply icons")
  })
}

test "apply leaves a kept master, and why names its pattern" with scenarios {
  with_master(["*/512"], () => {
    expect run_command("apply icons") == printed([
      "Changes:",
      "  remove dark/16/pen.png: light/16/pen.png stands in",
      "",
      "Checked 2 lookups, of which 0 found nothing. No answer changes.",
      "Removed 1 of 3 icons and linked 0, saving 100 of 500 bytes (20%).",
    ])
    expect read_file("icons/light/512/pen.png") == "m".repeat(300)
    expect run_command("why icons light/512/pen.png light/16/pen.png") == printed([
      "light/512/pen.png stays.",
      "  It's kept by */512.",
      "light/16/pen.png stays.",
      "  If it went, pen in light at 16@1x would find light/512/pen.png, which is another picture.",
      "  Of the files that lookups try, no other that stays has the same bytes.",
    ])
  })
}

test "an empty list of patterns is the same as none" with scenarios {
  with_three_themes(() => {
    command = each("plan icons", "plan icons --pack")
    result = run_command(command)
    configure(three_themes())
    expect read_file("icons/iconslim.json")?.contains(`"keep":[]`) == true
    expect result.exit_code == 0 and result == run_command(command)
  })
}

test "a pattern that keeps no file stops every command but lookup" with scenarios {
  typo = each("*/521", "*.png", "")
  with_master(each(["light/16", typo], [typo]), () => {
    before = contents_of(".")
    for command in [
      "plan icons",
      "plan icons --pack",
      "apply icons",
      "why icons light/16/pen.png",
      "why icons light/16/pen.png --pack",
      "pack icons out",
    ] {
      expect run_command(command) == refused(2, keeps_no_file(typo))
    }

    expect contents_of(".") == before
    expect run_command("lookup icons pen --theme light --size 16")
      == printed(["uses light/16/pen.png", "then light/512/pen.png"])
  })
}

test "each mistyped pattern is named, once the links are sound" with scenarios {
  with_master(["ligth", "dark/*.theme", "*/521"], () => {
    command = each("apply icons", "pack icons out")
    expect run_command(command)
      == refused(2, "{keeps_no_file("ligth")}\niconslim: {keeps_no_file("*/521")}")
    add_links(["light/521 -> gone"])
    expect run_command(command) == refused(1, "the link light/521 dangles")
  })
}

test "twins link to a kept copy, and among several to the usual one" with scenarios {
  config = Config { ..pen_config(), themes: only_light(), sizes: [16], folders: folders([16]) }
  with_config(Config { ..config, names: ["app", "pen"], keep: ["light/*/app*.png"] }, () => {
    for name in ["app", "pen"] { draw("light/16/{name}.png", "a") }
    expect run_command("plan icons") == printed([
      "Changes:",
      "  link   light/16/pen.png to light/16/app.png",
      "",
      "Checked 2 lookups, of which 0 found nothing. No answer changes.",
      "Would remove 0 of 2 icons and link 1, saving 93 of 200 bytes (46%).",
    ])

    configure(Config {
      ..config,
      names: ["app", "box", "pen"],
      keep: ["light/16/app.png", "light/16/box.png"],
    })

    draw("light/16/box.png", "a")
    expect run_command("plan icons") == printed([
      "Changes:",
      "  link   light/16/pen.png to light/16/box.png",
      "",
      "Checked 3 lookups, of which 0 found nothing. No answer changes.",
      "Would remove 0 of 3 icons and link 1, saving 93 of 300 bytes (31%).",
    ])
  })
}

test "a pack has a kept icon, and leaves out the rest of its set" with scenarios {
  with_config(Config { ..pen_config(), keep: ["dark/16"] }, () => {
    for folder in ["light/16", "dark/16", "dark/32"] { draw("{folder}/pen.png", "a") }
    expect run_command("pack icons out") == printed([
      "Left out:",
      "  dark/32/pen.png: dark/16/pen.png stands in",
      "",
      "Checked 4 lookups, of which 0 found nothing. No answer changes.",
      "Packed 2 of 3 icons, saving 100 of 300 bytes (33%).",
    ])
    expect contents_of("out").has("dark/16/pen.png: a")
  })
}

test "why --pack names the first pattern, and says nothing of a kept icon's set" with scenarios {
  config = Config { ..pen_config(), themes: only_light(), keep: ["*/32", "light/32/pen.png"] }
  with_config(config, () => {
    draw("light/16/pen.png", "a")
    for name in ["pen", "old"] { draw("light/32/{name}.png", "b") }
    expect run_command("why icons light/32/pen.png light/16/pen.png light/32/old.png --pack")
      == printed([
        "light/32/pen.png stays.",
        "  It's kept by */32.",
        "light/16/pen.png stays.",
        "  If it went, pen in light at 16@1x would find light/32/pen.png, which is another picture.",
        "light/32/old.png is left alone.",
        "  No listed lookup tries it.",
      ])
  })
}

type Edit = rewrite | replace | delete

// Unless it's deleted, the configuration then keeps every file.
fn Edit.make(self, config: Path) {
  keeping_all = json.encode(masters_config(keep: ["*"]))
  on_machine(() => match self {
    :rewrite => io.open_to_write(config).write_at(0, keeping_all)
    :replace => io.save(config, keeping_all)
    :delete => io.remove(config)
  })
}

fn count_icons(top: Path) -> Int { contents_of(top).count(entry => entry.contains(".png")) }

// Returns the configuration's path, and what a command needs to read that one.
fn each_config() -> (Path, Text) {
  if each(false, true) { ("slim.json", "--config slim.json") } else { ("icons/iconslim.json", "") }
}

test "whenever its configuration is edited, apply starts no more changes, and names it"
    with scenarios {
  set_time_limit(120s)
  (config, option) = each_config()
  (change, has_work) = (each(Edit.all), each(true, false))
  with_master([], () => {
    var operation = 0, has_been_read = false
    loop {
      operation += 1
      configure(masters_config(), "{config}")
      for (path, picture) in [("dark/16/pen.png", "a"), ("light/512/pen.png", "m")] {
        if has_work { draw(path, picture) } else if exists(path) { remove_file("icons/{path}") }
      }

      at_start = count_icons("icons")
      (result, at_edit) = sim.pause_at_file_operation(
        operation,
        1m,
        () => run_command("apply icons {option}"),
        _ => {
          change.make(config)
          count_icons("icons")
        },
      )

      // One change may have been under way.
      expect (at_edit else break) - count_icons("icons") <= 1
      if result.exit_code == 0 {
        expect not has_been_read and count_icons("icons") == at_start
      } else {
        expect result.exit_code == 1 and result.stderr.contains("{config}")
        has_been_read = true
      }
    }

    expect has_been_read
  })
}

test "if a master is kept before the copying ends, there's no pack without it" with scenarios {
  set_time_limit(120s)
  (config, option) = each_config()
  with_master([], () => {
    var operation = 0
    loop {
      operation += 1
      configure(masters_config(), "{config}")
      (result, copied) = sim.pause_at_file_operation(
        operation,
        1m,
        () => run_command("pack icons out {option}"),
        _ => {
          Edit.replace.make(config)
          count_icons(".") - count_icons("icons")
        },
      )

      if copied != 0 { break }
      if result.exit_code == 0 {
        expect count_icons("out") == count_icons("icons")
        on_machine(() => io.remove_tree("out"))
      } else {
        expect result.exit_code == 1 and result.stderr.contains("{config}")
        expect not names_here().has("out")
      }
    }
  })
}

// The icon folder is a git worktree, and light is a submodule.
fn with_worktree(keep: [Text], scene: fn()) {
  with_config(masters_config(keep), () => {
    for theme in ["light", "dark"] { draw("{theme}/16/pen.png", "a") }
    write_file("icons/dark/index.theme", "dark\n")
    write_file("icons/.git", "gitdir: ../repo/.git/worktrees/icons\n")
    write_file("icons/light/.git", "gitdir: ../../repo/.git/modules/light\n")
    scene()
  })
}

test "a file named .git isn't packed or explained, though similar names are" with scenarios {
  with_worktree(["light"], () => {
    write_file("icons/.gitignore", "*.bak\n")
    write_file("icons/light/old.git", "notes\n")
    expect run_command("pack icons out") == printed([
      "Left out:",
      "  dark/16/pen.png: light/16/pen.png stands in",
      "",
      "Checked 2 lookups, of which 0 found nothing. No answer changes.",
      "Packed 1 of 2 icons, saving 100 of 200 bytes (50%).",
    ])
    expect contents_of("out").filter(entry => entry.contains(".git"))
      == [".gitignore: *.bak", "light/old.git: notes"]
    for folder in ["out", "icons", "icons --pack"] {
      for path in [".git", "light/.git"] {
        expect run_command("why {folder} {path}")
          == refused(2, "the icon folder has no file {path}")
      }

      expect run_command("why {folder} .gitignore light/old.git") == printed([
        ".gitignore is left alone.",
        "  No listed lookup tries it.",
        "light/old.git is left alone.",
        "  No listed lookup tries it.",
      ])
    }
  })
}

test "a pattern that only matches a file named .git keeps no file" with scenarios {
  with_worktree(["*/.git"], () => {
    expect run_command("apply icons") == refused(2, keeps_no_file("*/.git"))
  })
}

test "apply leaves files named .git where they are" with scenarios {
  with_worktree([], () => {
    configure(masters_config(), "slim.json")
    remove_file("icons/iconslim.json")
    expect run_command("apply icons --config slim.json") == printed([
      "Changes:",
      "  remove dark/16/pen.png: light/16/pen.png stands in",
      "",
      "Checked 2 lookups, of which 0 found nothing. No answer changes.",
      "Removed 1 of 2 icons and linked 0, saving 100 of 200 bytes (50%).",
    ])
    expect exists(".git") and exists("light/.git")
  })
}

table GitKind    | target: Str? {
  file           | none
  unreadable     | none
  link_to_file   | "../dark/index.theme"
  link_to_folder | "../dark"
  dangling_link  | "gone"
}

test "whatever is named .git, every command treats it as it does such a folder" with scenarios {
  set_time_limit(120s)
  kind = each(GitKind.all)
  patterns: List<Text> = each([], ["art"], ["*/.git"])
  with_master(patterns, () => {
    commands = ["plan icons", "plan icons --pack", "why icons art/.git", "pack icons out"]
    write_file("icons/art/.git/HEAD", "main")
    expected = commands.map(command => run_command(command))
    packed = if expected[3].exit_code == 0 { contents_of("out") } else { [] }
    on_machine(() => {
      io.remove_tree("out")
      io.remove_tree("icons/art/.git")
    })

    if kind.target is some(target) {
      add_links(["art/.git -> {target}"])
    } else {
      write_file("icons/art/.git", "m".repeat(300))  // This is no copy of the master.
      if kind == :unreadable { on_machine(() => file_details.chmod("icons/art/.git", 0)) }
    }

    expect commands.map(command => run_command(command)) == expected
    if names_here().has("out") { expect contents_of("out") == packed }
  })
}

test "the preview names untried icons in the themes, and behind their links to folders"
    with scenarios {
  config = Config { ..pen_config(), sizes: [16], folders: folders([16]) }
  with_config(config, () => {
    is_linked = each(false, true)
    real = if is_linked { "shared/16" } else { "light/16" }
    draw("{real}/pen.png", "a")
    draw("{real}/pen-red.png", "d")
    draw("dark/16/pen.png", "a")
    draw("dark/16/pen.svg", "b")
    draw("dark/48/pen.png", "c")
    if is_linked { add_links(["light/16 -> ../shared/16"]) } else { draw("shared/16/nib.png", "e") }

    expect run_command("plan icons --pack").stdout
      .contains("them:\n  dark/48/pen.png\n  light/16/pen-red.png\n\n")
    expect run_command("plan icons") == printed([
      "Changes:",
      "  remove dark/16/pen.png: {real}/pen.png stands in",
      "",
      "Left alone, since no listed lookup tries them:",
      "  dark/48/pen.png",
      "  {real}/pen-red.png",
      "",
      "Checked 2 lookups, of which 0 found nothing. No answer changes.",
      "Would remove 1 of 2 icons and link 0, saving 100 of 200 bytes (50%).",
    ])
  })
}

test "an icon whose link is the 41st is refused, even if there's nothing to slim" with scenarios {
  config = Config { ..masters_config(), names: ["pen", "nib"] }
  with_config(config, () => {
    draw("light/real/nib.png", "a")
    draw("dark/16/nib.png", each("a", "b"))
    add_links(chain("light/16", "real", 40) + ["light/real/pen.png -> nib.png"])
    for command in ["plan icons", "apply icons"] {
      expect run_command(command)
        == refused(1, "light/16/pen.png can't be opened, since its path has too many links")
    }

    expect exists("dark/16/nib.png") and run_command("pack icons out").exit_code == 1
  })
}
