# Reviews

## 2027-01-07, of 0f1ba85
One small bug was found. With no edits during a run, no picture changed and no kept file was lost.

### Bug
**`apply` doesn't stop if a stand-in that's a link is redrawn or deleted.**
- Input: themes light and dark (parent light), names pen and nib, size 16, scale 1, folder 16,
  extension png and order size, name, theme. light/16/nib.png and dark/16/pen.png have the same 100
  bytes, and light/16/pen.png is a link to nib.png, as an earlier `apply` would leave it. Start
  `apply` with its output blocked, as by a full socket, so that it waits to write its preview,
  "remove dark/16/pen.png: light/16/pen.png stands in". Delete light/16/pen.png, or rename a new
  drawing over it, and then read the output.
- Right answer: it stops, and dark/16/pen.png stays. NOTES.md says that it stops if the stand-in has
  been edited, and it does when light/16/pen.png is a regular file.
- What it did: it removed dark/16/pen.png, so pen in dark now finds nothing, or the new drawing. It
  then exited with 1, saying that the changes couldn't be confirmed. The bytes remain in nib.png.

### For the owner to decide
Each of these was seen, and is allowed by README.md and NOTES.md.
1. A pattern that's added while `apply` runs protects nothing. Adding `"keep": ["*/512"]` after it
   had planned still lost the only copy of light/512/pen.png, with exit 0. `pack` stops if
   iconslim.json is edited. Should `apply`?
2. An edit during `apply` that keeps a file's size and time can cost a picture its last copy. With
   the stand-in rewritten that way, its twin was removed, and only the final check complained. A
   link that's added meanwhile can be left dangling in the same way.
3. Permissions aren't compared. With a kept app.png of mode 600, its twin pen.png, of mode 644,
   became a link to it, which other users can't open. Nothing warned of that.
4. A pack can publish what a private folder hid. With light/x.psd linked to a file of mode 644 in a
   folder of mode 700, everyone can read the copy. An icon folder of mode 700 packs to one of 755.
5. With dark/512 linked to light/512 and `dark/512` kept, `why` says that light/512/pen.png is kept,
   but a pack leaves it out (open question 1). The pack still has the bytes in dark/512.
6. `apply` follows a linked size folder out of the themes. With light/512 linked to
   vendor/light/512, it removed the master there, though vendor's own iconslim.json kept it. The
   preview did name the file, with NO COPY.

### What was tried
- 12,000 random folders on the real disk, against a separate model in Python, with up to five
  themes, several parents, every set of optional themes, each order, dotted extensions, links and
  patterns. Answers, kept paths, savings and NO COPY were right, nothing more could go, and a second
  run found nothing to do.
- Four themes made from real ones, with 16,485 icons and up to 670 folders each.
- 48 odd names, as icons, folders, themes and patterns. Configurations that were cut short, piped in
  or had `keep` twice. OUT spelled in many ways, through links, and beside a user's files in the
  temporary folder. A 5 GB file, odd dates, hard links and a chain of 40 links.
- A killed `pack`, four runs at once, `plan` piped into `why`, and files and folders replaced during
  `apply`. Unreadable files weren't tried, since the review ran as root.
- Speed, on 132,000 icons: `plan` took 4 s, or 9 s with 20,000 exact patterns, and 51 s with 5,000
  like `*/*/pen.png`. `why --pack` took 30 s for 40,000 files. Also 96,000 equal icons, as many
  links, and 14 optional ancestors, each under 3 s. Every distinct picture is held in memory, so
  1 GB of masters took 1 GB.
- Four slips at once, in a scratch copy, left all 110 claims proved: `apply` ignoring a failed
  change, the check for edits doing nothing, the check that OUT is inside ICONS asked backwards, and
  the audit comparing the folder with itself. So README.md shouldn't call those proved.

## 2027-01-07, of d135cb4
A second look at the same code, so the bug above is still open. Two more small ones were found, and
neither changes a picture or loses a file.

### Bugs
**1. The preview doesn't name an untried icon if its size folder is a link out of the themes.**
- Input: the theme light, the name pen, size 16, scale 1, folder 16 and extension png. light/16 is a
  link to ../shared/16, which holds pen.png and pen-red.png. Run `plan`.
- Right answer: it names pen-red.png under "Left alone". NOTES.md says that the preview names a file
  that no listed lookup tries, and that links to folders are followed. That list is the only hint,
  before `apply`, that a name is missing from the configuration.
- What it did: it printed no such section. Yet `why` says of light/16/pen-red.png "No listed lookup
  tries it", and `plan --pack` does list it.

**2. A full disk under the output gives exit code 101.**
- Input: `plan ICONS > /dev/full`, or the same with `why`. Or `apply`, if the disk fills between
  its preview and its last two lines.
- Right answer: 1, which README.md gives for work that couldn't be done, and which `pack` gives.
- What it did: it said "The program couldn't write its standard output", and exited with 101.

### For the owner to decide
Each of these was seen.
1. Saving over an icon that `apply` linked can destroy a kept master. With light/16/nib.png linked to
   the kept light/512/pen.png, `cp new.png light/16/nib.png` overwrote the master. The ticket asks
   for those links, but README.md doesn't warn of this.
2. A file that's away during the scan is missed, as it could be during a save or a checkout. With
   light/512/pen.png moved out and put back before the copying ended, `pack` exited with 0 and OUT
   lacked it, though `*/512` kept it and its neighbor. NOTES.md says that new files are ignored.
   Should `pack` list the folder again before it finishes?
3. An icon that's added during `apply` can change an answer for good. With dark/32/pen.png added
   after the plan, dark/16/pen.png still went, so pen in dark at 16 shows the new drawing. `apply`
   exited with 1 afterwards, and the next run found nothing to do. The bytes remain in light.
4. "Left alone" only names files with a listed extension, though NOTES.md says any file. If svg is
   left out of `extensions` by mistake, the preview never mentions dark/16/pen.svg.
5. Piping `apply` into a script that calls `lookup` hangs once the preview outgrows the pipe, since
   each waits for the other. It worked with 5,000 changes and hung with 25,000. `lookup` says that
   it's waiting for the lock, and nothing is changed.
6. If ICONS is a git worktree, its .git is a file, and is packed. It holds a path on the packer's
   machine, and `git add -A` in OUT then staged the pack's removals in the real worktree.

### What was tried
- Permissions, in a process that couldn't override them: unreadable icons, other files, folders and
  .git, read-only folders, a write-only folder above OUT, eight modes and odd umasks. Each either
  worked or was refused by name. One unreadable folder, such as lost+found, stops even `lookup`.
- 13,700 runs of `plan`, `apply` and `pack` on the real disk, each with one file system call failing
  or met by KILL, INT or TERM. No answer changed, OUT was whole or missing, and a second run finished
  the job. The exception was a false "no such file", which led to items 2 and 3.
- 2,000 random folders, each edited and slimmed up to three times as its configuration changed, for
  5,066 runs of `apply` and 3,921 packs. They had nested size folders, links that climb out of other
  links or leave the themes, empty icons, odd dashes, each `nearby`, and `max_distance`. Answers were
  read from the disk with optional themes really moved away. All held, `lookup --without` agreed,
  and a pack of a pack left nothing out.
- Mistyped configurations, an OUT name of 250 bytes, ICONS named like OUT's temporary folder, a pipe
  and a socket in .git, and folders 300 deep with only 64 files open.
- Speed: 512 sizes, 100 optional themes, 20,000 names with one prefix, a name with 100 dashes, sets
  of 64 icons and 60,000 links to one file. Each took under 4 s and 350 MB.
