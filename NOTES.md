# Notes

## Open questions
1. **May a link point to a file in its own optional theme?** The spec says that no link "points
   into an optional theme". The safe reading is used: the plan never makes a link to a file in an
   optional theme, not even from beside it. That costs some savings. A link that's there already and
   stays inside its own optional theme is accepted, since it's installed along with its target.
2. **What about an icon whose name isn't listed?** It could go without changing a listed answer,
   but the list is more likely to be out of date. So a file that no listed lookup even tries is left
   alone, and the preview names it. A file that lookups try but never reach is removed, and the
   preview says so if its picture is then gone for good.
3. **What about links that are already bad?** Nobody knows what picture a dangling link was meant
   to show, so the command lists such links and refuses to plan until they're mended.
4. **Does the paint program still search the parents of an optional theme that's missing?** It's
   assumed to, even if that's the theme it was asked for. A program that learns the parents from the
   theme's own folder can't, and would lose the icons that were removed in favor of theirs. The
   alternative is to check both ways, which would keep more copies.
5. **Do permissions matter?** Only bytes are compared. So a copy that everyone can read may give way
   to one that only its owner can. The alternative is to treat those as different pictures.
6. **Should a path with 40 links be supported?** One that needs more leads nowhere, as on Linux. If
   an icon's link, new or old, is the 41st after those in its folder's path, `plan` and `apply`
   refuse the whole plan, while `why` and `lookup` answer as if it worked. The alternative is to
   plan around such links.
7. **May a new link point to an unlisted file, such as art/brush.png?** It never does, even if an
   old link points there, so a copy of that file stays a file. Allowing it would save a little more.

## Rules that must always hold
1. Every listed combination of name, theme, size and scale gives the same bytes after the whole
   plan, whichever optional themes are installed. One that found nothing still finds nothing.
2. A file is only removed if that's safe together with all the removals already chosen.
3. No link dangles, loops or points into an optional theme.
4. Only `apply` changes anything, and only the files that the preview names, apart from its own
   temporary links.
5. If `apply` is killed, or the disk or the power fails, rules 1 and 3 still hold, and running it
   again finishes the job.
6. If files are edited while `apply` runs, it doesn't destroy the last copy of a picture that a
   lookup showed.
7. The reason that's given for a survivor is true, and so are the stand-ins, the savings and the
   NO COPY warning.

## Other rules
- Among nearby sizes at the same distance, the larger wins, then the scale that was asked for, then
  the lower scale. Folders of the same size and scale are tried in their listed order.
- Scalable folders are tried just after those of the exact size, wherever they're listed.
- Names are compared exactly, so Brush.png isn't found as brush.
- Where either of two copies could stay, the one that's kept is in a theme that isn't optional, then
  nearer the base theme, then shorter in name, then at a lower scale.
- New links are relative, and lead straight to a file. One is only made if it's smaller than the
  file that it replaces.
- A link that's already there may be removed, but is never rewritten. While it stays, all that it
  leads to or through stays as it is. Links to folders are followed.
- A link that's absolute or leaves the icon folder is refused as a bad one. Folders named .git are
  skipped, so a link into one is said to dangle.
- iconslim.json isn't read if it's a link, unless `--config` names it.
- A listed folder whose path leads through links into another theme that's optional is refused too.
- Each theme needs a real folder, and not a link. A listed size folder may be missing. Folders are
  never removed, and the preview names needed ones that end up empty, since git would drop them.
- A picture is only said to have NO COPY if no file that stays in the icon folder has its bytes,
  listed or not. A file that can't be read for lack of permission doesn't count as a copy.
- A file that lookups only reached through a link is given that link's stand-in.
- An unlisted file that lookups try through a link is left alone, but isn't called untried.
- Savings count the bytes in files and in links' targets, and not disk blocks. Hard links count as
  separate copies.
- `apply` changes nothing if it can't write its preview.
- `apply` plans afresh. It stops if a file that it's about to change has been edited since then, or
  the copy that the change relies on has: the link's target, the stand-in, or else another icon that
  stays. An edit in the instant between that check and the change isn't noticed.
- An interrupted `apply` may leave a link named .iconslim-draft, which the next one removes. A
  regular file of that name is never removed, and stops `apply` from making links beside it.
