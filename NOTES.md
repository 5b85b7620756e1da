# Notes

## Rules that must always hold
1. Every listed combination of name, theme, size and scale gives the same bytes after the whole
   plan, whichever optional themes are installed. One that found nothing still finds nothing.
2. A file is only removed if that's safe together with all the removals already chosen.
3. No link dangles, loops or points into an optional theme.
4. Only `apply` changes the icon folder, and only the files that the preview names, apart from its
   own temporary links.
5. If `apply` is killed, or the disk or the power fails, rules 1 and 3 still hold, and running it
   again finishes the job.
6. If files are edited while `apply` runs, it doesn't destroy the last copy of a picture that a
   lookup showed.
7. The reason that's given for a survivor is true, and so are the stand-ins, the savings and the
   NO COPY warning.
8. Whenever `pack` has made OUT, even if it was killed or the power failed, OUT is complete and has
   no link, and every listed lookup gives the same bytes there as in the icon folder, whichever
   optional themes are installed.
9. Packing changes nothing but OUT and its own temporary folder. Nothing of the user's is cleared.
10. The stand-ins, savings and reasons that are given for a pack are true.
11. Every kept path opens with the same bytes after `apply`, and in every pack.
12. An icon that isn't kept still goes whenever it safely could go alone.
13. Within README.md's limits, `apply` makes no change once its configuration, or what that change
    relies on, has been edited.
14. No pack holds anything named .git.

## Other rules
- No new link points to a file in an optional theme, even from beside it. A link that's there
  already and stays inside its own optional theme is accepted.
- A file that no listed lookup tries is left alone. One that lookups try but never reach is removed.
- The preview names an untried file that has a listed extension, if it's in a theme or links to
  folders lead to it from one, whether or not those are listed. It's named once, by its real path.
- Links that are already bad are listed, and nothing is planned until they're mended.
- A path that needs more than 40 links leads nowhere, as on Linux. If an icon's link, new or old, is
  the 41st after those in its folder's path, `plan` and `apply` refuse with 1, even if there's
  nothing to slim, while `why` and `lookup` answer as if it worked.
- A new link never points to an unlisted file, such as art/brush.png, even if an old link does.
- Among nearby sizes at the same distance, the larger wins, then the scale that was asked for, then
  the lower scale. Folders of the same size and scale are tried in their listed order.
- Scalable folders are tried just after those of the exact size, wherever they're listed.
- Names are compared exactly, so Brush.png isn't found as brush.
- Where either of two copies could stay, the one that does is in a theme that isn't optional, then
  nearer the base theme, then shorter in name, then at a lower scale.
- New links are relative, and lead straight to a file. One is only made if it's smaller than the
  file that it replaces.
- A link that's already there may be removed, but is never rewritten. While it stays, all that it
  leads to or through stays as it is. Links to folders are followed.
- A link that's absolute or leaves the icon folder is refused as a bad one.
- Whatever is named .git is skipped, so a link into it is said to dangle, and `why` says that there's
  no such file. A link of that name may lead out of the icon folder, or nowhere. If it leads to
  something inside, rule 3 holds for it too.
- iconslim.json isn't read if it's a link, unless `--config` names it.
- A listed folder whose path leads through links into another theme that's optional is refused too.
- Each theme needs a real folder, and not a link. A listed size folder may be missing. Folders are
  never removed, and the preview names needed ones that end up empty, since git would drop them.
- A picture is only said to have NO COPY if no file that stays in the icon folder has its bytes,
  listed or not. A file that can't be read for lack of permission doesn't count as a copy.
- A file that lookups only reached through a link is given that link's stand-in.
- An unlisted file that lookups try through a link is left alone, but isn't called untried.
- Savings count the bytes in files and in links' targets, and not disk blocks. Hard links count as
  separate copies.
- `apply` changes nothing if it can't write its preview.
- If a full disk stops any output, even --help's, the command says so and exits with 1. Changes that
  `apply` has made by then stay made.
- `apply` plans afresh. It stops before a change if that icon has been edited since then, or a copy
  that the change relies on has: the link's target, the stand-in, or else another icon that stays. A
  removal also relies, for each lookup that tries the icon, on one that hides it or answers in its
  place. The links on the way to any of these count too, including every link by which a lookup
  reaches its folder.
- If the configuration that `apply` read is edited, replaced or deleted, it makes no further change,
  names the file and exits with 1, even if no change was left to make. Saving the same text again
  counts. One that's piped in isn't checked.
- An interrupted `apply` may leave a link named .iconslim-draft, which the next one removes. A
  regular file of that name is never removed, and stops `apply` from making links beside it.

### Kept files
- A pattern is compared with whole names, from the top of the icon folder, and `*` matches a leading
  dot too. So one that's empty, or has a part that's empty, . or .., keeps no file: write `light/512`
  and not `light/512/`.
- Any file or link to one will do for a pattern, even if it isn't an icon or an earlier pattern keeps
  it too. Empty folders won't. Nothing that's named .git, is below that name or is a link to it is
  ever kept, and nor is an .iconslim-draft link.
- Every pattern that keeps no file is named. Bad links are reported first, with exit code 1.
- A kept link stays a link. The file that it leads to isn't kept by that, so it may be a surprising
  survivor, or be left out of a pack.
- Twins link to a kept icon even before one that links already lead to, but never to one that's in
  an optional theme or is a link itself. Nor do they link to a kept file that no lookup tries, since
  that isn't an icon.
- An icon that a pattern only reaches through a link to a folder isn't kept under its real name in a
  pack, which has a separate copy at each path. With dark/512 linked to light/512, `dark/512` keeps
  the real files from `apply`, but a pack may leave out light's copies.

### Packs
- A pack is planned, counted and named as if every link had been replaced by a copy of what it leads
  to. So a file that lookups only tried through a link is left alone, and listed as untried.
- A set is all the remaining icons of one name in one theme. In a pack, no icon could go alone
  unless it's kept, and no set could go whole unless it has a kept icon. Where either of two could
  stay, the choice is as for a plan.
- All other files and folders are copied, even emptied folders, but not .iconslim-draft links or
  anything named .git. The same input gives the same copy.
- A configuration that's outside the icon folder isn't packed, so the pack needs the same `--config`.
- A copy stays private or executable if its original is. Its other permissions, its owner and its
  times are those of a new file, and so are OUT's own.
- `pack` exits with 2 if OUT exists in any form, or else if it would be inside the icon folder. The
  folder above OUT has to exist.
- It refuses whatever `plan` refuses in the folder, and names the first thing that it can't copy: an
  unreadable file, a pipe, a link to a .git folder or file, or a folder link whose copy would never
  end. So do `plan --pack` and `why --pack`, though `why` doesn't open the files that aren't icons.
- A name like its own temporary folder's can't be copied either, which only `pack` notices.
- Unlike a plan, a pack is only refused for an icon that took more than 40 links to reach if it would
  change what a lookup shows.
- `pack` stops if its configuration, or any file that it scanned, is edited or removed before the
  copying ends. For all but the packed icons, an edit that keeps the size and time isn't noticed. New
  files are ignored.
- A failure leaves no OUT, unless only the printing failed. So if OUT is complete and the disk then
  fails to confirm its name, `pack` warns and succeeds.
- A kill may leave .partial-tree-of-OUT beside OUT. The next `pack` to that OUT clears it away, even
  if OUT exists by then. While one `pack` runs, another to the same OUT fails as busy.
