# Notes

## Rules that must always hold
1. Every listed combination of name, theme, size and scale gives the same bytes after the whole
   plan, whichever optional themes are installed. One that found nothing still finds nothing. A file
   is only removed if that's safe together with all the removals already chosen.
2. No link dangles, loops or points into an optional theme.
3. If `apply` is killed, or the disk or the power fails, rules 1 and 2 still hold, and running it
   again finishes the job.
4. Whenever `pack` has made OUT, even if it was killed or the power failed, OUT is complete, has no
   link and nothing named .git, and gives every listed lookup the same bytes as the icon folder
   does, whichever optional themes are installed.
5. Only `apply` changes the icon folder, and only the files that the preview names, apart from its
   own temporary links. `pack` changes only OUT and its own temporary folder, and clears nothing of
   the user's.
6. If files are edited while `apply` runs, it doesn't destroy the last copy of a picture that a
   lookup showed. Within README.md's limits, it makes no change once its configuration, or what that
   change relies on, has been edited.
   - A change relies on its icon, and on a copy: the link's target, the stand-in, or else another
     icon that stays. A removal also relies, for each lookup that tries the icon, on one that hides
     it or answers in its place. The links on the way to any of these count too, including every
     link by which a lookup reaches its folder.
   - If the configuration is edited, replaced, deleted or just saved again, `apply` names it and
     exits with 1, even if no change was left to make. One that's piped in isn't checked.
7. Every kept path opens with the same bytes after `apply`, and in every pack. An icon that isn't
   kept goes whenever it safely could go alone, and a pack leaves out every set that could go whole
   and has no kept icon.
8. The reasons, stand-ins, savings and NO COPY warnings that are given, for a plan or a pack, are
   true.

## Other rules
### Lookups and the folder
- Among nearby sizes at the same distance, the larger wins, then the scale that was asked for, then
  the lower scale. Folders of the same size and scale are tried in their listed order, and scalable
  ones just after those of the exact size, wherever they're listed.
- Names are compared exactly, so Brush.png isn't found as brush.
- Each theme needs a real folder, and not a link. A listed size folder may be missing.
- iconslim.json isn't read if it's a link, unless `--config` names it.
- Whatever is named .git is skipped. `why` says that there's no such file, and a link into it is
  said to dangle. No pattern keeps it, what's below it or a link to it, and a pack is refused for
  such a link. A link that's itself named .git may lead out of the icon folder, or nowhere. If it
  leads to something inside, it's followed, and rule 2 holds for it.

### Links
- Bad links are listed before any pattern is matched, and nothing is planned until they're mended. A
  link is also bad if it's absolute or leaves the icon folder, and so is a listed folder whose path
  leads through links into another theme that's optional. An existing link that stays inside its own
  optional theme is accepted.
- An existing link may be removed, but is never rewritten. While it stays, all that it leads to or
  through stays as it is. Links to folders are followed.
- A new link is relative, and is only made if it's smaller than the file that it replaces. It leads
  straight to an icon that's a regular file, and never to one in an optional theme, even from beside
  it. Nor does it lead to a file that no lookup tries, even if that's kept or an old link leads
  there.
- A path that needs more than 40 links leads nowhere, as on Linux. If an icon's link, new or old, is
  the 41st after those in its folder's path, `plan` and `apply` refuse with 1, even if there's
  nothing to slim. `why` and `lookup` answer as if it worked, and a pack is only refused if it would
  change what a lookup shows.

### Plans
- A file that no listed lookup tries is left alone. One that lookups try but never reach is removed.
- Where either of two copies or sets could stay, the one that does is in a theme that isn't
  optional, then nearer the base theme, then shorter in name, then at a lower scale. As a target for
  new links, a kept icon comes first, and then one that links already lead to.
- The preview names an untried file once, by its real path, if it has a listed extension and is in a
  theme, or links to folders lead to it from one, whether or not those are listed. It doesn't name
  those links, even if they're named like icons, or a file that lookups try through a link, which is
  left alone too.
- An icon that lookups only reached through a link is given that link's stand-in.
- A picture is only said to have NO COPY if no file that stays in the icon folder has its bytes,
  listed or not. A file that can't be read for lack of permission doesn't count as a copy.
- Savings count the bytes in files and in links' targets, and not disk blocks. Hard links count as
  separate copies.
- Folders are never removed. The preview names needed ones that end up empty, since git drops them.
- If a full disk stops any output, even --help's, the command says so and exits with 1. Changes that
  `apply` has made by then stay made, and it makes none if it can't write its preview.
- An interrupted `apply` may leave a link named .iconslim-draft, which is never kept or packed, and
  which the next `apply` removes. A regular file of that name is never removed, and stops `apply`
  from making links beside it.

### Kept files
- A pattern is compared with whole names, and `*` matches a leading dot too. So one that's empty, or
  has a part that's empty, . or .., keeps no file.
- Any file or link to one will do for a pattern, even if it isn't an icon or an earlier pattern
  keeps it too. Empty folders won't.
- A kept link doesn't make the file that it leads to a kept one, so that may be a surprising
  survivor, or be left out of a pack. Likewise, with dark/512 linked to light/512, `dark/512` keeps
  the real files from `apply`, but a pack may leave out light's copies.

### Packs
- A pack's report counts and names the copies that replace the links. So a file that lookups only
  tried through a link is left alone, and listed as untried.
- Emptied folders are copied too, and the same input gives the same copy. A configuration that's
  outside the icon folder isn't, so the pack needs the same `--config`.
- A copy stays private or executable if its original is. Its other permissions, its owner and its
  times are those of a new file, and so are OUT's own.
- `pack` exits with 2 if OUT exists in any form, or else if it would be inside the icon folder. The
  folder above OUT has to exist.
- It refuses whatever else `plan` refuses in the folder, and names the first thing that it can't
  copy, such as an unreadable file, a pipe, or a folder link whose copy would never end. So do
  `plan --pack` and `why --pack`, though `why` doesn't open the files that aren't icons. Only `pack`
  notices a name like its own temporary folder's, which can't be copied either.
- `pack` stops if its configuration, or any file that it scanned, is edited or removed before the
  copying ends. For all but the packed icons, an edit that keeps the size and time isn't noticed.
  New files are ignored.
- A failure leaves no OUT, unless only the printing failed. So if OUT is complete and the disk then
  fails to confirm its name, `pack` warns and succeeds.
- A killed run's temporary folder is cleared away even if OUT exists by then. While one `pack` runs,
  another to the same OUT fails as busy.
