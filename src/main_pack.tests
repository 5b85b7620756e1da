// Runs pack, and the commands that describe one.
import file_details
import io
import json
import server/scenarios {
  CommandResult, check_concurrent, main_host, run_command, start_command, write_file,
}
import ./config { Config, Theme }
import ./scenes {
  add_links, configure, contents_of, draw, folders, names_here, on_machine, pen_config, printed,
  refused, with_config, with_pens,
}

fn packed_pens() -> List<Text> {
  [
    "LICENSE: free",
    "dark is a folder",
    "dark/16 is a folder",
    "dark/32 is a folder",
    "iconslim.json: {json.encode(pen_config())}",
    "light is a folder",
    "light/16 is a folder",
    "light/16/pen.png: a",
    "light/32 is a folder",
    "light/32/pen.png: b",
  ]
}

test "plan --pack lists what's left out and what's left alone" with scenarios {
  var config = Config { ..pen_config(), names: ["brush", "pen"], folders: folders([16, 32, 512]) }
  config.themes["dark"] = Theme { parents: ["light"], optional: true }
  config.themes["contrast"] = Theme { parents: ["dark"] }
  with_config(config, () => {
    for (theme, name, small, large) in [
      ("light", "pen", "a", "b"),
      ("dark", "pen", "c", "d"),
      ("contrast", "pen", "c", "d"),
      ("light", "brush", "e", "f"),
      ("contrast", "brush", "e", "f"),
    ] {
      draw("{theme}/16/{name}.png", small)
      draw("{theme}/32/{name}.png", large)
    }

    draw("light/512/pen.png", "master")
    draw("light/16/old.png", "old")
    expect run_command("plan icons --pack") == printed([
      "Left out:",
      "  contrast/16/brush.png: light/16/brush.png stands in",
      "  contrast/32/brush.png: light/32/brush.png stands in",
      "  light/512/pen.png: no lookup reaches it",
      "",
      "Left alone, since no listed lookup tries them:",
      "  light/16/old.png",
      "",
      "Checked 16 lookups, of which 0 found nothing. No answer changes.",
      "Would pack 8 of 11 icons, saving 300 of 1,100 bytes (27%).",
    ])
  })
}

test "a pack's totals keep their form when there are no icons" with scenarios {
  with_pens(() => {
    configure(Config { ..pen_config(), extensions: ["svg"] })
    expect run_command("plan icons --pack") == printed([
      "Checked 4 lookups, of which 4 found nothing. No answer changes.",
      "Would pack 0 of 0 icons, saving 0 of 0 bytes (0%).",
    ])
  })
}

test "why --pack explains files that go, stay or are left alone" with scenarios {
  with_pens(() => {
    expect run_command("why icons --pack dark/32/pen.png light/32/pen.png LICENSE") == printed([
      "dark/32/pen.png goes.",
      "  light/32/pen.png stands in, with the same bytes.",
      "light/32/pen.png stays.",
      "  If it went, pen in light at 32@1x would find light/16/pen.png, which is another picture.",
      "  If all of pen in light went, pen in light at 16@1x would find nothing.",
      "LICENSE is left alone.",
      "  No listed lookup tries it.",
    ])
    expect run_command("why icons dark/16 --pack")
      == refused(2, "the icon folder has no file dark/16")
  })
}

test "a link is packed and explained as the copy that takes its place" with scenarios {
  with_pens(() => {
    draw("dark/32/pen.png", "c")
    expect run_command("apply icons") == printed([
      "Changes:",
      "  link   dark/16/pen.png to light/16/pen.png",
      "",
      "Checked 4 lookups, of which 0 found nothing. No answer changes.",
      "Removed 0 of 4 icons and linked 1, saving 78 of 400 bytes (19%).",
    ])
    expect run_command("pack icons out") == printed([
      "Checked 4 lookups, of which 0 found nothing. No answer changes.",
      "Packed 4 of 4 icons, saving 0 of 400 bytes (0%).",
    ])
    expect contents_of("out").has("dark/16/pen.png: a")
    expect run_command("why icons dark/16/pen.png --pack") == printed([
      "dark/16/pen.png stays.",
      "  If it went, pen in dark at 16@1x would find dark/32/pen.png, which is another picture.",
      "  If all of pen in dark went, pen in dark at 32@1x would find light/32/pen.png, which is another picture.",
    ])
  })
}

test "pack writes the copy that plan --pack showed, and changes nothing else" with scenarios {
  with_pens(() => {
    write_file("icons/.git/HEAD", "main")
    add_links(["dark/.iconslim-draft -> gone"])
    before = contents_of("icons")
    preview = run_command("plan icons --pack")
    expect names_here() == ["icons"]
    result = run_command("pack icons out")
    expect result == printed([
      "Left out:",
      "  dark/16/pen.png: light/16/pen.png stands in",
      "  dark/32/pen.png: light/32/pen.png stands in",
      "",
      "Checked 4 lookups, of which 0 found nothing. No answer changes.",
      "Packed 2 of 4 icons, saving 200 of 400 bytes (50%).",
    ])
    expect preview == CommandResult { stdout: result.stdout.replace("Packed", "Would pack") }
    expect contents_of("out") == packed_pens()
    expect contents_of("icons") == before and names_here() == ["icons", "out"]
    expect run_command("lookup out pen --theme dark --size 32")
      == printed(["uses light/32/pen.png", "then light/16/pen.png"])
    expect run_command("pack icons out") == refused(2, "out already exists")
  })
}

test "a file that can't be read is named, even if it isn't an icon" with scenarios {
  with_pens(() => {
    path = each("LICENSE", "dark/16/pen.png")
    on_machine(() => file_details.set_metadata(io.Folder.open_to_edit("icons"), path, mode: 0))
    expect run_command(each("plan icons --pack", "pack icons out"))
      == refused(1, "\"icons/{path}\": access is denied")
    expect names_here() == ["icons"]
  })
}

test "a folder that can't be listed comes before a bad configuration, but only for pack"
    with scenarios {
  with_pens(() => {
    configure(Config { ..pen_config(), sizes: [] })
    on_machine(() => file_details.chmod("icons/dark/16", 0))
    expect run_command("pack icons out") == refused(1, `"icons/dark/16": access is denied`)
    expect run_command("plan icons --pack") == refused(2, `in the configuration, "sizes" is empty`)
  })
}

test "pack refuses a name that's taken, or that's inside the icon folder" with scenarios {
  with_pens(() => {
    write_file("file", "mine")
    on_machine(() => {
      io.make_folders("empty")
      file_details.make_symlink("icons", "alias")
      file_details.make_symlink("icons/new", "dangling")
      file_details.make_symlink("loop", "loop")
    })

    before = contents_of(".")
    for out in ["file", "file/", "empty", "dangling", "dangling/", "loop", ".", "icons", "alias"] {
      expect run_command("pack icons {out}") == refused(2, "{out} already exists")
    }

    for out in ["icons/light/out", "icons/new/out", "alias/out", "empty/../icons/out"] {
      expect run_command("pack {each("icons", "alias")} {out}")
        == refused(2, "{out} would be inside the icon folder")
    }

    expect run_command("pack icons new/out") == refused(1, "new/out: no such file or folder")
    expect contents_of(".") == before
  })
}

test "whatever fails during pack, OUT is whole or missing, and the next run tidies up"
    with scenarios {
  set_time_limit(120s)
  with_pens(() => {
    before = contents_of("icons")
    var result = CommandResult {}
    simulate(() => result = run_command("pack icons out"))
    is_made = names_here().has("out")
    if result.exit_code == 0 { expect is_made }
    if result.exit_code is 1 | 2 { expect is_made == result.stderr.contains("standard output") }
    if is_made { expect contents_of("out") == packed_pens() }
    expect run_command("pack icons out").exit_code == if is_made { 2 } else { 0 }
    expect contents_of("out") == packed_pens()
    expect contents_of("icons") == before and names_here() == ["icons", "out"]
  })
}

test "a pack that has been reported survives a power cut" with scenarios {
  with_pens(() => {
    expect run_command("pack icons out").exit_code == 0
    main_host().edit_disk(disk => disk.restart(each(0..10)))
    expect contents_of("out") == packed_pens()
  })
}

test "OUT stays if only the printing fails" with scenarios {
  with_pens(() => {
    process = start_command("pack icons out", has_piped_output: true)
    process.close_output()
    expect process.wait_for_exit(1m) == 1
    expect contents_of("out") == packed_pens()
  })
}

test "a folder of the user's isn't cleared, even if it's named like pack's own" with scenarios {
  with_pens(() => {
    write_file(".partial-tree-of-out/mine", "a drawing")
    expect run_command("pack icons out").exit_code == 0
    expect contents_of(".partial-tree-of-out") == ["mine: a drawing"]
  })
}

test "two packs at once act as if one ran after the other" with scenarios {
  set_time_limit(120s)
  with_pens(() => check_concurrent("pack icons out", "pack icons out", busy: ["busy"]))
}

test "a pack and an apply at once act as if one ran after the other" with scenarios {
  set_time_limit(120s)
  with_pens(() => {
    draw("dark/32/pen.png", "c")
    check_concurrent("pack icons out", "apply icons")
  })
}
