// Runs lookup, plan and why, and tries the command line. The files named main_*.tests have the
// other tests that run the real main, by subject, and scenes.tests has the helpers that they share.
import server/scenarios { run_command, write_file }
import ./config { Config, Folder, Theme }
import ./fixtures { chain, three_themes }
import ./scenes {
  add_links, configure, draw, exists, folders, masters_config, only_light, pen_config, printed,
  refused, with_config, with_three_themes,
}

test "help is printed, and a mistake in the command line points to it" with scenarios {
  with_three_themes(() => {
    help = run_command("plan --help")
    expect help.exit_code == 0 and help.stdout.starts_with("usage: iconslim plan [options] ICONS\n")
    expect run_command("plan icons --fast") == refused(2, "unknown option --fast (see --help)")
  })
}

test "mistakes in the arguments and the configuration are reported" with scenarios {
  with_three_themes(() => {
    expect run_command("lookup icons pen --theme sepia --size 16")
      == refused(2, "there's no theme sepia")
    expect run_command("lookup icons pen --theme dark --size 16 --without light")
      == refused(2, "--without needs a theme that's optional, not light")
    expect run_command("lookup nowhere pen --theme dark --size 16")
      == refused(1, `"nowhere": no such file or folder`)

    configure(Config { ..three_themes(), sizes: [] }, "other.json")
    expect run_command("lookup icons pen --theme dark --size 16 --config other.json")
      == refused(2, `in the configuration, "sizes" is empty`)
  })
}

test "lookup shows the files that are tried" with scenarios {
  with_three_themes(() => {
    expect run_command("lookup icons edit-copy --theme contrast --size 32") == printed([
      "uses contrast/16/edit-copy.png",
      "then light/16/edit-copy.png",
      "then light/16/edit.png",
    ])
    expect run_command("lookup icons edit-copy --theme contrast --size 32 --without contrast")
      == printed(["uses light/16/edit-copy.png", "then light/16/edit.png"])
    expect run_command("lookup icons brush --theme light --size 16 --scale 2")
      == printed(["uses light/32/brush.png", "then light/16/brush.png"])
    expect run_command("lookup icons pen --theme dark --size 16") == printed(["finds nothing"])
  })
}

test "lookup prefers larger sizes if it's told to, and goes no further than allowed"
    with scenarios {
  config = Config {
    ..pen_config(),
    folders: [Folder { path: "any", size: none }, Folder { path: "16@2", size: 16, scale: 2 }]
      + folders([16, 24, 32, 48, 64]),
    extensions: ["svg", "png"],
    nearby: :larger,
    max_distance: 16,
  }

  with_config(config, () => {
    for size in [24, 48, 64] { draw("dark/{size}/edit-copy.png", "at {size}") }
    for extension in ["png", "svg"] { draw("light/32/edit-copy.{extension}", extension) }
    draw("dark/any/edit.svg", "scalable")
    draw("dark/16@2/edit.png", "exact")
    expect run_command("lookup icons edit-copy --theme dark --size 16 --scale 2") == printed([
      "uses dark/48/edit-copy.png",
      "then dark/24/edit-copy.png",
      "then dark/16@2/edit.png",
      "then dark/any/edit.svg",
      "then light/32/edit-copy.svg",
      "then light/32/edit-copy.png",
    ])
  })
}

test "plan previews the changes and the savings" with scenarios {
  with_three_themes(() => {
    draw("light/16/pen\u{1b}.png", "pen")
    draw("light/32/edit.png", "old pencil")
    expect run_command("plan icons") == printed([
      "Changes:",
      "  remove contrast/16/edit-copy.png: light/16/edit-copy.png stands in",
      "  remove light/16/edit.png: no lookup reaches it",
      "  remove light/32/edit.png: no lookup reaches it, and NO COPY of its picture stays",
      "  link   dark/16/brush.png to light/16/brush.png",
      "",
      "Left alone, since no listed lookup tries them:",
      "  light/16/pen\u{fffd}.png",
      "",
      "Needed but left empty, so add a file if git has to keep them:",
      "  contrast",
      "",
      "Checked 12 lookups, of which 0 found nothing. No answer changes.",
      "Would remove 3 of 8 icons and link 1, saving 376 of 800 bytes (47%).",
    ])
  })
}

test "a picture isn't called lost if a file that no lookup tries has it too" with scenarios {
  config = Config { ..pen_config(), themes: only_light(), sizes: [16], order: [:size] }
  with_config(config, () => {
    draw("light/16/pen.png", "small pen")
    draw("light/32/pen.png", "pen")
    (drawn, warning) = each(("pen", ""), ("nib", ", and NO COPY of its picture stays"))
    draw(each("light/32/nib.png", "sources/pen.orig"), drawn)
    expect run_command(each("plan icons", "apply icons")).stdout.lines()[1]
      == "  remove light/32/pen.png: no lookup reaches it{warning}"
  })
}

test "the preview names untried icons in the themes, and behind their links to folders"
    with scenarios {
  config = Config { ..pen_config(), sizes: [16], folders: folders([16]) }
  with_config(config, () => {
    is_linked = each(false, true)
    real = if is_linked { "shared/16" } else { "light/16" }
    draw("{real}/pen.png", "a")
    draw("{real}/pen-red.png", "d")
    draw("dark/16/pen.png", "a")
    draw("dark/16/pen.svg", "b")
    draw("dark/48/pen.png", "c")
    if is_linked { add_links(["light/16 -> ../shared/16"]) } else { draw("shared/16/nib.png", "e") }

    expect run_command("plan icons --pack").stdout
      .contains("them:\n  dark/48/pen.png\n  light/16/pen-red.png\n\n")
    expect run_command("plan icons") == printed([
      "Changes:",
      "  remove dark/16/pen.png: {real}/pen.png stands in",
      "",
      "Left alone, since no listed lookup tries them:",
      "  dark/48/pen.png",
      "  {real}/pen-red.png",
      "",
      "Checked 2 lookups, of which 0 found nothing. No answer changes.",
      "Would remove 1 of 2 icons and link 0, saving 100 of 200 bytes (50%).",
    ])
  })
}

test "a configuration that matches no files changes nothing" with scenarios {
  with_three_themes(() => {
    configure(Config { ..three_themes(), extensions: ["svg"] })
    expect run_command("plan icons")
      == printed(["Checked 12 lookups, of which 12 found nothing.", "There's nothing to slim."])
  })
}

test "plan explains a twin that's too small to link" with scenarios {
  config = Config { ..masters_config(), themes: only_light(), names: ["box", "nib", "pen"] }
  with_config(config, () => {
    for name in ["nib", "pen"] { write_file("icons/light/16/{name}.png", "aaaaaaa") }
    expect run_command("plan icons") == printed([
      "Surprising survivors:",
      "  light/16/nib.png stays.",
      "    If it went, nib in light at 16@1x would find nothing.",
      "    light/16/pen.png has the same bytes, but a link to it would be no smaller.",
      "",
      "Checked 3 lookups, of which 1 found nothing.",
      "There's nothing to slim.",
    ])
  })
}

test "an icon whose link is the 41st is refused, even if there's nothing to slim" with scenarios {
  config = Config { ..masters_config(), names: ["pen", "nib"] }
  with_config(config, () => {
    draw("light/real/nib.png", "a")
    draw("dark/16/nib.png", each("a", "b"))
    add_links(chain("light/16", "real", 40) + ["light/real/pen.png -> nib.png"])
    for command in ["plan icons", "apply icons"] {
      expect run_command(command)
        == refused(1, "light/16/pen.png can't be opened, since its path has too many links")
    }

    expect exists("dark/16/nib.png") and run_command("pack icons out").exit_code == 1
  })
}

test "why explains each file that's named" with scenarios {
  with_three_themes(() => {
    expect run_command("why icons dark/32/brush.png iconslim.json") == printed([
      "dark/32/brush.png stays.",
      "  If it went, brush in dark at 32@1x would find dark/16/brush.png, which is another picture.",
      "  Of the files that lookups try, no other that stays has the same bytes.",
      "iconslim.json is left alone.",
      "  No listed lookup tries it.",
    ])
    expect run_command("why icons pen.png") == refused(2, "the icon folder has no file pen.png")
  })
}

test "why says when a file is only needed without an optional parent" with scenarios {
  var config = masters_config()
  config.themes["dark"] = Theme { parents: ["light"], optional: true }
  config.themes["ink"] = Theme { parents: ["dark"] }
  with_config(config, () => {
    draw("light/16/pen.png", "b")
    for theme in ["dark", "ink"] { draw("{theme}/16/pen.png", "a") }
    expect run_command("why icons ink/16/pen.png dark/16/pen.png") == printed([
      "ink/16/pen.png stays.",
      "  If it went, pen in ink at 16@1x without dark would find light/16/pen.png, which is another picture.",
      "  It's the copy of this picture that the others may link to.",
      "dark/16/pen.png becomes a link to ink/16/pen.png.",
      "  If it went, pen in dark at 16@1x would find light/16/pen.png, which is another picture.",
    ])
  })
}
