// Runs the commands on folders that have things named .git.
import file_details
import io
import server/scenarios { remove_file, run_command, write_file }
import ./scenes {
  add_links, configure, contents_of, draw, exists, keeps_no_file, masters_config, names_here,
  on_machine, printed, refused, with_config, with_master, with_three_themes,
}

// The icon folder is a git worktree, and light is a submodule.
fn with_worktree(keep: [Text], scene: fn()) {
  with_config(masters_config(keep), () => {
    for theme in ["light", "dark"] { draw("{theme}/16/pen.png", "a") }
    write_file("icons/dark/index.theme", "dark\n")
    write_file("icons/.git", "gitdir: ../repo/.git/worktrees/icons\n")
    write_file("icons/light/.git", "gitdir: ../../repo/.git/modules/light\n")
    scene()
  })
}

table GitKind    | target: Str? {
  file           | none
  unreadable     | none
  link_to_file   | "../dark/index.theme"
  link_to_folder | "../dark"
  dangling_link  | "gone"
}

test "a file named .git isn't packed or explained, though similar names are" with scenarios {
  with_worktree(["light"], () => {
    write_file("icons/.gitignore", "*.bak\n")
    write_file("icons/light/old.git", "notes\n")
    expect run_command("pack icons out") == printed([
      "Left out:",
      "  dark/16/pen.png: light/16/pen.png stands in",
      "",
      "Checked 2 lookups, of which 0 found nothing. No answer changes.",
      "Packed 1 of 2 icons, saving 100 of 200 bytes (50%).",
    ])
    expect contents_of("out").filter(entry => entry.contains(".git"))
      == [".gitignore: *.bak", "light/old.git: notes"]
    for folder in ["out", "icons", "icons --pack"] {
      for path in [".git", "light/.git"] {
        expect run_command("why {folder} {path}")
          == refused(2, "the icon folder has no file {path}")
      }

      expect run_command("why {folder} .gitignore light/old.git") == printed([
        ".gitignore is left alone.",
        "  No listed lookup tries it.",
        "light/old.git is left alone.",
        "  No listed lookup tries it.",
      ])
    }
  })
}

test "a pattern that only matches a file named .git keeps no file" with scenarios {
  with_worktree(["*/.git"], () => {
    expect run_command("apply icons") == refused(2, keeps_no_file("*/.git"))
  })
}

test "apply leaves files named .git where they are" with scenarios {
  with_worktree([], () => {
    configure(masters_config(), "slim.json")
    remove_file("icons/iconslim.json")
    expect run_command("apply icons --config slim.json") == printed([
      "Changes:",
      "  remove dark/16/pen.png: light/16/pen.png stands in",
      "",
      "Checked 2 lookups, of which 0 found nothing. No answer changes.",
      "Removed 1 of 2 icons and linked 0, saving 100 of 200 bytes (50%).",
    ])
    expect exists(".git") and exists("light/.git")
  })
}

test "whatever is named .git, every command treats it as it does such a folder" with scenarios {
  set_time_limit(120s)
  kind = each(GitKind.all)
  patterns: List<Text> = each([], ["art"], ["*/.git"])
  with_master(patterns, () => {
    commands = ["plan icons", "plan icons --pack", "why icons art/.git", "pack icons out"]
    write_file("icons/art/.git/HEAD", "main")
    expected = commands.map(command => run_command(command))
    packed = if expected[3].exit_code == 0 { contents_of("out") } else { [] }
    on_machine(() => {
      io.remove_tree("out")
      io.remove_tree("icons/art/.git")
    })

    if kind.target is some(target) {
      add_links(["art/.git -> {target}"])
    } else {
      write_file("icons/art/.git", "m".repeat(300))  // This is no copy of the master.
      if kind == :unreadable { on_machine(() => file_details.chmod("icons/art/.git", 0)) }
    }

    expect commands.map(command => run_command(command)) == expected
    if names_here().has("out") { expect contents_of("out") == packed }
  })
}

test "a link to anything named .git is sound, but it's no icon and can't be packed" with scenarios {
  (made, kind) = each(("art/.git", "file"), ("art/.git/HEAD", "folder"))
  with_master([], () => {
    write_file("icons/{made}", "git's own")
    add_links(["light/history.png -> ../art/.git"])
    result = run_command("plan icons")
    expect result.exit_code == 0 and not result.stdout.contains("history.png")
    expect run_command("pack icons out")
      == refused(1, "the link light/history.png can't be copied, since it leads to a .git {kind}")

    add_links(["dark/512/pen.png -> ../../art/.git"])
    expect run_command("plan icons")
      == refused(1, "dark/512/pen.png is named like an icon, but isn't a regular file")
  })
}

test "a path may lead through a link named .git, unless that leads nowhere" with scenarios {
  with_master([], () => {
    add_links(["art/.git -> ../dark", "logo.png -> art/.git/16/pen.png", ".git -> gone"])
    expect run_command("why icons art/.git/16/pen.png").stdout.lines()[..2] == [
      "dark/16/pen.png stays.",
      "  No lookup needs it, but the link logo.png would dangle without it.",
    ]

    add_links(["history -> .git"])
    expect run_command("plan icons") == refused(1, "the link history dangles")
  })
}

test "a link named .git mustn't point into an optional theme" with scenarios {
  with_three_themes(() => {
    add_links([".git -> contrast"])
    expect run_command("plan icons") == refused(1, "the link .git points into an optional theme")
  })
}
