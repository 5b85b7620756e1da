# iconslim

Removes or links redundant icon files across themes, sizes and screen scales, and checks that every
supported lookup still gives the same picture.

## Running it
Build it with `stet build`, which writes tmp/main. Then try it on a copy of the demo:

    cp -r demo tmp/icons
    tmp/main plan tmp/icons                        # preview the changes, savings and surprises
    tmp/main why tmp/icons dark/16x16/brush.svg    # explain what happens to a file
    tmp/main lookup tmp/icons edit-text --theme dark --size 32    # show what one lookup tries
    tmp/main apply tmp/icons                       # make the changes

There, `why` prints:

    dark/16x16/brush.svg becomes a link to light/16x16/brush.svg.
      If it went, brush in dark at 16@1x would find dark/32x32/brush.svg, which is another picture.

A plan is only as good as its model of your program, so compare a few answers from `lookup` with the
real ones first. Combinations that aren't listed may change. `apply` has no undo, so commit before
you run it. If it's interrupted, run it again.

It exits with 0 on success, 1 if the work couldn't be done, and 2 for a mistake in the arguments or
the configuration.

## The configuration
It's iconslim.json in the icon folder, or the file named by `--config`. See
[the demo's](demo/iconslim.json). An icon's path is THEME/FOLDER/NAME.EXTENSION.

| Field | What it says |
|-|-|
| `themes` | Each theme's `parents`, and whether it's `optional`, which means that it may not be installed. |
| `names`, `sizes`, `scales` | What the program asks for. Every combination of these with a theme is checked. |
| `folders` | The folders in a theme, each with a `path` such as `16x16/actions`, a `size`, and a `scale` (1 by default). One with no size holds scalable icons. |
| `extensions` | The extensions that are tried in each folder, in order. |
| `order` | The fallbacks. `["size", "name", "theme"]` tries every size before it shortens the name, and every name before it moves to a parent. Leave out any that the program doesn't use. |
| `nearby` | Which other sizes come first: `closest` (the default), `larger` or `smaller`. |
| `max_distance` | If given, the most screen pixels by which a nearby size may differ. |

The exact size and scale come first, along with the scalable folders, and then the nearby sizes, as
measured in screen pixels (size times scale). A name is shortened at its last dash, from
`edit-copy-all` to `edit-copy` to `edit`. Parents are searched depth first.

## What's proved, checked and tested
**Proved:**
- Given the list of files that each lookup tries, the chosen removals, taken together and after each
  one, leave every lookup showing the same picture. Making those lists is only tested.
- When a removal is refused because of a lookup, that lookup does use the file, and would show
  something else without it. The wording of the explanation is only tested.
- The copy that's chosen for its twins to link to is never one that's marked as optional.
- `plan`, `why` and `lookup` write no files.

**Checked on every run:** `plan` and `apply` rehearse the whole plan in memory, repeat every lookup,
and refuse if an answer changes or if a link dangles, loops or points into an optional theme.
Afterwards, `apply` reads the folder again and makes the same checks.

**Only tested:**
- The search order, the following of links, and the cases of missing optional themes. These are
  compared with a separate plain model on random folders, and with the real disk on 10,000 icons.
- That a kill, a power cut or a failing disk during `apply` changes no picture, that another run
  finishes the job, and that two runs at once take turns.

A plan leaves no icon that could be removed alone, but it isn't always the smallest possible. For
130,000 icons, planning took 3 seconds and 250 MB, and applying 75,000 changes took 25 seconds.
