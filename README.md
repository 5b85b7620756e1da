# iconslim

iconslim makes a paint program's icon themes smaller, without changing any picture that the program
shows.

When the program wants an icon that isn't there, it tries nearby sizes, shorter names and parent
themes until it finds one. That makes many of the contributors' copies needless. If the dark theme's
eraser has the same bytes as the light theme's, and the program would find that one next, the dark
one can go. Other copies have to stay, because the program would find a different picture first, but
they can often become links.

You list the names, themes, sizes and screen scales that the program asks for, and the order in
which it searches. Each combination is a *lookup*, and an *icon* is a file or a link that some
lookup tries. iconslim works out which icons can go or become links, checks that every lookup still
gives the same bytes, and makes the changes. It can also pack a slimmed copy that has no links.

## Running it
Build it, and preview the changes to a copy of the demo. This changes nothing:

    stet build
    cp -r demo tmp/icons
    tmp/main plan tmp/icons

It prints:

    Changes:
      remove dark/16x16/eraser.svg: light/16x16/eraser.svg stands in
      remove light/16x16/edit-text.svg: light/16x16/edit.svg stands in
      remove light/16x16@2x/brush.svg: light/32x32/brush.svg stands in
      link   dark/16x16/brush.svg to light/16x16/brush.svg
      link   light/16x16/clear.svg to light/16x16/eraser.svg

    Surprising survivors:
      contrast/16x16/clear.svg stays.
        If it went, clear in contrast at 16@1x would find light/16x16/clear.svg, which is another picture.
        contrast/16x16/eraser.svg has the same bytes, but the copies that lookups try only stay in optional themes.
      contrast/16x16/eraser.svg stays.
        If it went, eraser in contrast at 16@1x would find light/16x16/eraser.svg, which is another picture.
        contrast/16x16/clear.svg has the same bytes, but the copies that lookups try only stay in optional themes.

    Checked 60 lookups, of which 0 found nothing. No answer changes.
    Would remove 3 of 12 icons and link 2, saving 597 of 1,527 bytes (39%).

A *stand-in* is the icon that the program will find in place of a removed one. The two survivors are
the same picture, but their theme may not be installed, so no new link may point into it. If an icon
is to be removed and nothing else in the folder has its picture, its line warns that NO COPY stays.

These are the other commands. `apply` makes the plan afresh, prints it and carries it out.

    tmp/main why tmp/icons dark/16x16/brush.svg    # explain what happens to a file
    tmp/main lookup tmp/icons edit-text --theme dark --size 32    # show what one lookup tries
    tmp/main apply tmp/icons                       # make the changes
    tmp/main pack tmp/icons tmp/release            # write a slimmed copy with no links

Each exits with 0 on success, 1 if the work couldn't be done, and 2 for a mistake in the arguments
or the configuration.

## Before you apply
- **`apply` has no undo,** so commit first. If it's interrupted, run it again.
- **A plan is only as good as its model of your program.** Compare a few answers from `lookup` with
  the real ones. Combinations that aren't listed may change.
- **Saving over an icon that `apply` has linked can overwrite the link's target,** even if that's a
  master that you [keep](#keeping-files). Delete the link before you save a new drawing in its
  place.
- **The NO COPY warning describes the folder when the plan was made.** If the only other copy is a
  file that no lookup tries, and that's deleted during `apply`, this isn't noticed.
- **Not every edit during `apply` is noticed.** It stops before a change if the configuration has
  been edited since it was read, or if what that change relies on has, such as a stand-in or a link
  on the way to one. It may miss a new file or link, an edit that keeps a file's size and time, or
  one in the instant between its check and the change.

## Packing
`pack ICONS OUT` leaves ICONS as it is, and writes a copy to the new folder OUT, for an installer or
a zip file. It's as if every link were replaced by a copy of what it leads to, and the result
slimmed by removals alone. All the icons of one name in one theme are a *set*, which may go whole
even where none of it could go alone. Everything else is copied, apart from `apply`'s temporary
links and anything named .git, whether that's a folder, a file or a link.

`plan ICONS --pack` previews it, and `why ICONS FILES... --pack` explains a file's fate in it:

    dark/16x16/brush.svg stays.
      If it went, brush in dark at 16@1x would find dark/32x32/brush.svg, which is another picture.
      If all of brush in dark went, brush in dark at 16@2x would find light/32x32/brush.svg, which is another picture.

OUT can't exist yet, or be inside ICONS. It appears whole or not at all. If `pack` is killed, it may
leave a folder named .partial-tree-of-OUT beside it, which running it again clears away.

## Keeping files
To protect files that no lookup needs, such as masters or an icon that the desktop opens by its
path, list patterns for them in the configuration:

    "keep": ["*/512", "light/*/app*.png"]

A pattern is a path within ICONS, with no slash at either end. `*` stands for any run of characters
other than `/`, and nothing else is special. One that matches a folder keeps everything below it,
and links to folders are followed.

A kept icon is never removed, replaced by a link or left out of a pack, and its set never goes
whole. Other icons with the same bytes link to it by preference, unless it's in an optional theme or
is a link itself. `why` names the first pattern that keeps it:

    light/512/pen.png stays.
      It's kept by */512.

In a pack, a link has become a separate copy, which is only kept if a pattern matches its own path.
If any patterns keep no file, every command but `lookup` names them, changes nothing and exits
with 2.

## The configuration
It's iconslim.json in the icon folder, or the file named by `--config`. See
[the demo's](demo/iconslim.json). An icon's path is THEME/FOLDER/NAME.EXTENSION.

| Field | What it says |
|-|-|
| `themes` | Each theme's `parents`, and whether it's `optional`, which means that it may not be installed. |
| `names`, `sizes`, `scales` | What the program asks for. Every combination of these with a theme is checked. |
| `folders` | The folders in a theme, each with a `path` such as `16x16/actions`, a `size`, and a `scale` (1 by default). One with no size holds scalable icons. |
| `extensions` | The extensions that are tried in each folder, in order. |
| `order` | The fallbacks. `["size", "name", "theme"]` tries every size before it shortens the name, and every name before it moves to a parent. Leave out any that the program doesn't use. |
| `nearby` | Which other sizes come first: `closest` (the default), `larger` or `smaller`. |
| `max_distance` | If given, the most screen pixels by which a nearby size may differ. |
| `keep` | If given, the patterns for [files to keep](#keeping-files). |

The exact size and scale come first, along with the scalable folders, and then the nearby sizes, as
measured in screen pixels (size times scale). A name is shortened at its last dash, from
`edit-copy-all` to `edit-copy` to `edit`. Parents are searched depth first.

If an optional theme is missing, its parents are assumed to be searched still, even if it's the
theme that was asked for. Permissions aren't compared, only bytes, so a copy that everyone can read
may give way to one that only its owner can.

## What's proved and what's only tested
The proofs start from what iconslim has read: which files each lookup tries, where links lead, which
theme a file is in and which files are kept. Working that out is only tested, and so is replacing
the links for a pack.

**These are proved:**
- Every lookup shows the same picture as before, or still nothing. That holds after each removal in
  a plan, and in a finished pack.
- An icon is only removed after every link that needs it. A new link names a file that stays, has
  the same bytes and isn't in an optional theme.
- No kept icon is removed, replaced by a link or left out of a pack.
- When a lookup or a link is the reason that an icon stays, it really does need that icon.
- `apply` writes its preview first. It then asks the system for just those changes, in order, apart
  from its own temporary links, and stops at the first that fails.
- `pack` only writes by saving the new folder OUT, to which it adds no link and nothing named .git.
  The other commands write no files.

**These are checked on every run.** Before it changes anything, `apply` tries the whole plan in
memory, and refuses it if a lookup would change or a link would be bad. Afterwards, it reads the
folder and checks again. `pack` compares its lookups with the original folder's, and `plan` makes
the same checks in memory. The checks are mostly just tested themselves. They search and follow
links as the planner does, so they wouldn't catch a mistake in that.

**These are only tested,** against a separate simple model, on simulated disks that fail, or on the
real disk:
- The search follows the configured order, and links lead where the system takes them.
- The patterns keep the right files, and a pack has all the other files, with the right bytes.
- A good plan is made and accepted, and no icon that's left could go alone unless it's kept.
- The printed words are true, including the stand-ins, the savings and the NO COPY warning, and the
  exit codes are right.
- A kill, a power cut, a failing disk or a second run at the same time changes no picture, and
  leaves OUT whole or missing. An OUT inside ICONS is refused.
- `apply` and `pack` notice edits that are made while they run, within the limits above.

To run the proofs and the tests, use `stet prove` and `stet test --scripts`.

## Speed and size
A plan isn't always the smallest possible. For 130,000 icons with 12 folders in a theme, planning
took 3 seconds and 270 MB, applying 75,000 changes took 25 seconds, and packing took 12 seconds and
350 MB. Time and memory grow with the lookups times the folders: as many icons in 192 folders took 8
seconds and 3 GB to plan. A few patterns cost nothing noticeable, and 1,000 that each searched every
folder added 5 seconds.
