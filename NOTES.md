# Notes

## Open questions
1. **May a link point to a file in its own optional theme?** The spec says that no link "points
   into an optional theme". The safe reading is used: the plan never makes a link to a file in an
   optional theme, not even from beside it. That costs some savings. A link that's there already and
   stays inside its own optional theme is accepted, since it's installed along with its target.
2. **What about an icon whose name isn't listed?** It could go without changing a listed answer,
   but the list is more likely to be out of date. So a file that no listed lookup even tries is left
   alone, and the preview names it. A file that lookups try but never reach is removed, and the
   preview says so if its picture is then gone for good.
3. **What about links that are already bad?** Nobody knows what picture a dangling link was meant
   to show, so the command lists such links and refuses to plan until they're mended.

## Rules that must always hold
1. Every listed combination of name, theme, size and scale gives the same bytes after the whole
   plan, whichever optional themes are installed. One that found nothing still finds nothing.
2. A file is only removed if that's safe together with all the removals already chosen.
3. No link dangles, loops or points into an optional theme.
4. Only `apply` changes anything, and only the files that the preview names, apart from its own
   temporary links.
5. If `apply` is killed, or the disk or the power fails, rules 1 and 3 still hold, and running it
   again finishes the job.
6. If files are edited while `apply` runs, it doesn't destroy the last copy of a picture that a
   lookup showed.
7. The reason that's given for a survivor is true, and so are the stand-ins, the savings and the
   NO COPY warning.

## Other rules
- Among nearby sizes at the same distance, the larger wins, then the scale that was asked for, then
  the lower scale. Folders of the same size and scale are tried in their listed order.
- If an optional theme is missing, its parents are still searched, even if it's the one asked for.
- Names are compared exactly, so Brush.png isn't found as brush.
- Where either of two copies could stay, the one that's kept is in a theme that isn't optional, then
  nearer the base theme, then shorter in name, then at a lower scale.
- New links are relative, and lead straight to a file. One is only made if it's smaller than the
  file that it replaces.
- A link that's already there may be removed, but is never rewritten. While it stays, all that it
  leads to or through stays as it is. Links to folders are followed.
- A link that's absolute or leaves the icon folder is refused as a bad one. Folders named .git are
  skipped.
- A listed folder whose path leads through links into another theme that's optional is refused too.
- A path that needs more than 40 links leads nowhere, as on Linux. If a new link would be the 41st,
  the whole plan is refused.
- Each theme needs a real folder, and not a link. A listed size folder may be missing. Folders are
  never removed, and the preview names needed ones that end up empty, since git would drop them.
- A picture is only said to have NO COPY if no file that stays in the icon folder has its bytes,
  listed or not. A file that can't be read for lack of permission doesn't count as a copy.
- A file that lookups only reached through a link is given that link's stand-in.
- An unlisted file that lookups try through a link is left alone, but isn't called untried.
- Savings count the bytes in files and in links' targets, and not disk blocks. Hard links count as
  separate copies.
- `apply` changes nothing if it can't write its preview.
- `apply` plans afresh. It stops if a file that it's about to change has been edited since then, or
  the copy that the change relies on has: the link's target, the stand-in, or else another icon that
  stays. An edit in the instant between that check and the change isn't noticed.
- An interrupted `apply` may leave a link named .iconslim-draft, which the next one removes.
