# iconslim

Removes or links redundant icon files across themes, sizes and screen scales, and checks that every
supported lookup still gives the same picture. It can also pack a slimmed copy with no links.

## Running it
Build it with `stet build`, which writes tmp/main. Then try it on a copy of the demo:

    cp -r demo tmp/icons
    tmp/main plan tmp/icons                        # preview the changes, savings and surprises
    tmp/main why tmp/icons dark/16x16/brush.svg    # explain what happens to a file
    tmp/main lookup tmp/icons edit-text --theme dark --size 32    # show what one lookup tries
    tmp/main apply tmp/icons                       # make the changes
    tmp/main pack tmp/icons tmp/release            # write a slimmed copy with no links

There, `why` prints:

    dark/16x16/brush.svg becomes a link to light/16x16/brush.svg.
      If it went, brush in dark at 16@1x would find dark/32x32/brush.svg, which is another picture.

A plan is only as good as its model of your program, so compare a few answers from `lookup` with the
real ones first. Combinations that aren't listed may change. `apply` has no undo, so commit before
you run it. If it's interrupted, run it again.

`apply` stops before a change if the configuration has been edited since it was read, or if what
that change relies on has, such as a stand-in or a link on the way to one. It may not notice a new
file or link, an edit that keeps a file's size and time, or one in the instant between its check and
the change.

It exits with 0 on success, 1 if the work couldn't be done, and 2 for a mistake in the arguments or
the configuration.

## Packing
`pack ICONS OUT` leaves ICONS as it is, and writes a copy to the new folder OUT, for an installer or
a zip file. It's as if every link were replaced by a copy of what it leads to, and the result slimmed
by removals alone. All the icons of one name in one theme are a *set*, which may go whole even where
none of it could go alone. Everything else is copied, apart from `apply`'s temporary links and
anything named .git, whether that's a folder, a file or a link.

`plan ICONS --pack` previews it, and `why ICONS FILES... --pack` explains a file's fate in it:

    dark/16x16/brush.svg stays.
      If it went, brush in dark at 16@1x would find dark/32x32/brush.svg, which is another picture.
      If all of brush in dark went, brush in dark at 16@2x would find light/32x32/brush.svg, which is another picture.

OUT can't exist yet, or be inside ICONS. It appears whole or not at all. If `pack` is killed, it may
leave a folder named .partial-tree-of-OUT beside it, which running it again clears away.

## Keeping files
To protect files that no lookup needs, such as masters or an icon that the desktop opens by its
path, list patterns for them in the configuration:

    "keep": ["*/512", "light/*/app*.png"]

A pattern is a path within ICONS, with no slash at either end. `*` stands for any run of characters
other than `/`, and nothing else is special. One that matches a folder keeps everything below it, and
links to folders are followed.

A kept icon is never removed, replaced by a link or left out of a pack, and its set never goes whole.
It's preferred as the copy that its twins link to, unless it's in an optional theme or is a link
itself. `why` names the first pattern that keeps it:

    light/512/pen.png stays.
      It's kept by */512.

In a pack, a link has become a separate copy, which is only kept if a pattern matches its own path.
If a pattern keeps no file, every command but `lookup` names it, changes nothing and exits with 2.

## The configuration
It's iconslim.json in the icon folder, or the file named by `--config`. See
[the demo's](demo/iconslim.json). An icon's path is THEME/FOLDER/NAME.EXTENSION.

| Field | What it says |
|-|-|
| `themes` | Each theme's `parents`, and whether it's `optional`, which means that it may not be installed. |
| `names`, `sizes`, `scales` | What the program asks for. Every combination of these with a theme is checked. |
| `folders` | The folders in a theme, each with a `path` such as `16x16/actions`, a `size`, and a `scale` (1 by default). One with no size holds scalable icons. |
| `extensions` | The extensions that are tried in each folder, in order. |
| `order` | The fallbacks. `["size", "name", "theme"]` tries every size before it shortens the name, and every name before it moves to a parent. Leave out any that the program doesn't use. |
| `nearby` | Which other sizes come first: `closest` (the default), `larger` or `smaller`. |
| `max_distance` | If given, the most screen pixels by which a nearby size may differ. |
| `keep` | If given, the patterns for [files to keep](#keeping-files). |

The exact size and scale come first, along with the scalable folders, and then the nearby sizes, as
measured in screen pixels (size times scale). A name is shortened at its last dash, from
`edit-copy-all` to `edit-copy` to `edit`. Parents are searched depth first.

If an optional theme is missing, its parents are assumed to be searched still, even if it's the
theme that was asked for. Permissions aren't compared, only bytes, so a copy that everyone can read
may give way to one that only its owner can.

## What's proved, checked and tested
**Proved of every plan.** These proofs start from a survey of the folder: which files each lookup
tries, where each link leads, which theme a file is in, and which files the patterns keep. Making the
survey is only tested, apart from telling pictures apart by their whole bytes. Here an *icon* is a
file or link that a listed lookup tries, and *twins* are icons with the same bytes that aren't links
and aren't removed.
- After each removal, together with all those before it, every lookup shows the picture that it did
  at first, or still nothing.
- An icon is only removed after every link that leads to it or through it.
- No kept icon is removed or replaced by a link, and nor is any that a kept link leads to or through.
- A new link's target is a twin that isn't in an optional theme, and stays a regular file. If any
  such twin is kept, the target is a kept one.
- No link that stays leads through a new one.
- A new link's text names its target. That the system follows it there is only tested.
- The reason why an icon isn't removed is true: it's kept, the lookup that's named would show
  something else without it, or the link that's named stays and leads to it.
- These reasons why an icon isn't linked are true: it's a link already, it has no twin, it and its
  twins are all in optional themes, or a link leads to it. The other two are only tested: that it's
  the copy that the others link to, and that a link would be no smaller.

**Proved of every pack.** These start from a survey too, of the copy with no links. Replacing the
links and sorting icons into sets are only tested.
- Once all that's left out has gone, every lookup shows the picture that it did, or still nothing.
- No kept icon is left out.
- A stand-in is packed, has the same bytes, and answers a lookup that the icon used to. An icon that
  has none was reached by no lookup.
- The lookup that's named for a packed icon, or for a set, would show something else without it.

**Proved of the commands.** These are about what the program asks the system to do. What then
happens on the disk is only tested, and so are the exit codes, and that a failure is reported.
- `apply` changes nothing until its preview has been written.
- It makes only that plan's removals and links, in order, and asks for each to be durable. It makes
  none after one fails. It writes nothing else but its own temporary links.
- Before each change, it runs a check for edits on the icon, on the configuration that the plan was
  made from, and on each path that the change was found to rely on. Finding those paths, and that
  the check notices an edit, are only tested.
- `pack` only writes by saving a new, durable folder at OUT, and prints its report afterwards. It
  adds only folders and regular files, under the paths that passed the audit below. That each gets
  the right bytes, and that an OUT inside ICONS is refused, are only tested.
- No file or folder that `pack` adds is named .git.
- `plan`, `why` and `lookup` write no files, with or without `--pack`.

**Checked on every run,** by an audit that doesn't use the planner's list of lookups.
- `plan` and `apply` rehearse the whole plan in memory. They refuse it if an answer changes, if a
  link dangles, loops or points into an optional theme, or if a new link doesn't lead straight to a
  copy. That checks the end of the plan, and not each step. They also refuse if one of the survey's
  icons takes more than 40 links to open, before the plan or after it.
- Afterwards, `apply` reads the folder again, and checks the answers and the links once more.
- `pack` and `plan --pack` compare the answers of the copy, in memory, with those of the real folder
  and its links.

The audit's comparison of answers is proved to cover every listed name, theme, size and scale, with
every set of optional themes missing. The rest of it is only tested: rehearsing the plan, comparing
the right two folders, and finding the file in each place. It shares the search order and the
following of links with the planner, so it wouldn't catch a mistake in those.

Planning a pack also checks that no icon in it could go alone, and no set whole, apart from kept
icons and their sets. `pack` compares each icon's bytes with the planned ones as it copies it, and at
the end checks every file's size, time and identity.

**Only tested:**
- The search order and the survey. They're compared with a separate plain model on random folders,
  and with the real disk on 10,000 icons. The following of links is compared with the real system's
  on 300 random folders, with and without their optional theme.
- Which files the patterns keep, and that one which keeps none is refused. The matching is compared
  with the model's. On 300 random folders with links, what Python's `glob` finds is opened after
  `apply` and in the pack.
- That a sound plan is made and accepted at all.
- The printed words, including the stand-ins, the savings and the NO COPY warning. On random
  folders, each sentence about a file is read back and put to the model. The list of emptied folders
  is tried by dropping the other empty ones, as git would. The untried files are compared with
  what the system finds below each theme. The count of lookups only has examples.
- That a kill, a power cut or a failing disk during `apply` changes no picture, that another run
  finishes the job, and that two runs at once take turns.
- That edits made between planning and the changes don't lead `apply` to destroy a picture in use,
  or to change what any lookup shows after them. Files and links are edited in random folders, and
  the configuration before each file operation in turn.
- That a pack has all the other files. It's compared with the system's `cp -rL` on those 300 folders.
- That a kill, a power cut or a failing disk during `pack` leaves OUT whole or missing, that the next
  run tidies up and clears nothing of the user's, and that other runs at the same time do no harm.

Apart from the kept ones, a plan leaves no icon that could be removed alone, but it isn't always the
smallest possible. For 130,000 icons, planning took 3 seconds and 250 MB, and applying 75,000 changes
took 25 seconds. That was with 12 folders in a theme. The time grows with the lookups times the
folders, and with 192 folders and 790,000 lookups, planning took 22 seconds. `plan --pack` takes
about as long as `plan`, and packing 130,000 icons took 12 seconds and 350 MB. A few patterns cost
nothing noticeable, and 1,000 that each searched every folder added 5 seconds.
