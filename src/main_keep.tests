// Runs the commands with patterns for files to keep.
import server/scenarios { read_file, run_command }
import ./config { Config }
import ./fixtures { three_themes }
import ./scenes {
  add_links, configure, contents_of, draw, folders, keeps_no_file, only_light, pen_config, printed,
  refused, with_config, with_master, with_three_themes,
}

test "apply leaves a kept master, and why names its pattern" with scenarios {
  with_master(["*/512"], () => {
    expect run_command("apply icons") == printed([
      "Changes:",
      "  remove dark/16/pen.png: light/16/pen.png stands in",
      "",
      "Checked 2 lookups, of which 0 found nothing. No answer changes.",
      "Removed 1 of 3 icons and linked 0, saving 100 of 500 bytes (20%).",
    ])
    expect read_file("icons/light/512/pen.png") == "m".repeat(300)
    expect run_command("why icons light/512/pen.png light/16/pen.png") == printed([
      "light/512/pen.png stays.",
      "  It's kept by */512.",
      "light/16/pen.png stays.",
      "  If it went, pen in light at 16@1x would find light/512/pen.png, which is another picture.",
      "  Of the files that lookups try, no other that stays has the same bytes.",
    ])
  })
}

test "twins link to a kept copy, and among several to the usual one" with scenarios {
  config = Config { ..pen_config(), themes: only_light(), sizes: [16], folders: folders([16]) }
  with_config(Config { ..config, names: ["app", "pen"], keep: ["light/*/app*.png"] }, () => {
    for name in ["app", "pen"] { draw("light/16/{name}.png", "a") }
    expect run_command("plan icons") == printed([
      "Changes:",
      "  link   light/16/pen.png to light/16/app.png",
      "",
      "Checked 2 lookups, of which 0 found nothing. No answer changes.",
      "Would remove 0 of 2 icons and link 1, saving 93 of 200 bytes (46%).",
    ])

    configure(Config {
      ..config,
      names: ["app", "box", "pen"],
      keep: ["light/16/app.png", "light/16/box.png"],
    })

    draw("light/16/box.png", "a")
    expect run_command("plan icons") == printed([
      "Changes:",
      "  link   light/16/pen.png to light/16/box.png",
      "",
      "Checked 3 lookups, of which 0 found nothing. No answer changes.",
      "Would remove 0 of 3 icons and link 1, saving 93 of 300 bytes (31%).",
    ])
  })
}

test "a pack has a kept icon, and leaves out the rest of its set" with scenarios {
  with_config(Config { ..pen_config(), keep: ["dark/16"] }, () => {
    for folder in ["light/16", "dark/16", "dark/32"] { draw("{folder}/pen.png", "a") }
    expect run_command("pack icons out") == printed([
      "Left out:",
      "  dark/32/pen.png: dark/16/pen.png stands in",
      "",
      "Checked 4 lookups, of which 0 found nothing. No answer changes.",
      "Packed 2 of 3 icons, saving 100 of 300 bytes (33%).",
    ])
    expect contents_of("out").has("dark/16/pen.png: a")
  })
}

test "why --pack names the first pattern, and says nothing of a kept icon's set" with scenarios {
  config = Config { ..pen_config(), themes: only_light(), keep: ["*/32", "light/32/pen.png"] }
  with_config(config, () => {
    draw("light/16/pen.png", "a")
    for name in ["pen", "old"] { draw("light/32/{name}.png", "b") }
    expect run_command("why icons light/32/pen.png light/16/pen.png light/32/old.png --pack")
      == printed([
        "light/32/pen.png stays.",
        "  It's kept by */32.",
        "light/16/pen.png stays.",
        "  If it went, pen in light at 16@1x would find light/32/pen.png, which is another picture.",
        "light/32/old.png is left alone.",
        "  No listed lookup tries it.",
      ])
  })
}

test "an empty list of patterns is the same as none" with scenarios {
  with_three_themes(() => {
    command = each("plan icons", "plan icons --pack")
    result = run_command(command)
    configure(three_themes())
    expect read_file("icons/iconslim.json")?.contains(`"keep":[]`) == true
    expect result.exit_code == 0 and result == run_command(command)
  })
}

test "a pattern that keeps no file stops every command but lookup" with scenarios {
  typo = each("*/521", "*.png", "")
  with_master(each(["light/16", typo], [typo]), () => {
    before = contents_of(".")
    for command in [
      "plan icons",
      "plan icons --pack",
      "apply icons",
      "why icons light/16/pen.png",
      "why icons light/16/pen.png --pack",
      "pack icons out",
    ] {
      expect run_command(command) == refused(2, keeps_no_file(typo))
    }

    expect contents_of(".") == before
    expect run_command("lookup icons pen --theme light --size 16")
      == printed(["uses light/16/pen.png", "then light/512/pen.png"])
  })
}

test "each mistyped pattern is named, once the links are sound" with scenarios {
  with_master(["ligth", "dark/*.theme", "*/521"], () => {
    command = each("apply icons", "pack icons out")
    expect run_command(command)
      == refused(2, "{keeps_no_file("ligth")}\niconslim: {keeps_no_file("*/521")}")
    add_links(["light/521 -> gone"])
    expect run_command(command) == refused(1, "the link light/521 dangles")
  })
}
