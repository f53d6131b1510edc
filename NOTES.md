# Notes

## Rules that must always hold
1. Every placement makes the shape smaller, so the ornament always stops growing.
2. A placement that I fixed stays exactly as I gave it, in its numbers and its mirroring.
3. An adjustment is kept only if it raises the score that's counted on the grid. A pair of twins
   moves in one adjustment.
4. The picture never has more shapes than I asked for.
5. The collage has just as many copies as I asked for, counting any twins that were added.
6. The ornament is grown from the very placements that the collage shows.
7. My outline's file is never overwritten, by the picture or the plate, as the files stand when the
   command starts. A link that's made during the run isn't covered.
8. The cells that are scored are the ones that the picture shows as filled, under either fill rule.
9. A refused file prints no picture, and leaves any file at `--out` or `--plate` as it was.
10. With `--symmetric`, every copy is a middle one or has its exact twin. Whatever grows from one twin
    grows from the other, mirrored about the axis, wherever `--shapes` stops the growth.
11. Without `--mirror` or `--symmetric`, no free copy is mirrored.
12. `--mirror` never scores lower than the same command without it.
13. Giving all of a report's placements back to `--fix`, with the other options the same, gives the
    same picture.
14. The plate shows just the ornament that the picture shows, with none of it cut off, whatever other
    plates share its page.
15. Asking for a plate never changes the picture or the fit. It's only saved once the picture is
    written, whole or not at all, and never over the picture.
16. Changing only the prefixes of tags in SVG's namespace never changes my picture, or whether the
    file is refused.

## Other rules that a user would notice
### The outline
- The outline is centered in a frame that's 100 wide, and its longer side fills it. y runs down.
- Every subpath is closed. One that never leaves its first point is ignored, so it can't be the foot.
- In path data, `#` begins a comment.
- An outline that's too thin to hold a cell's center is refused, and so is one with numbers beyond
  1e150 or a size under 1e-150.

### SVG files
- An SVG that lacks its closing `</svg>` is refused. Otherwise it needn't be well-formed XML, and it
  may be part of a web page. Any tag that ends in `/>` is an empty element.
- A tag of another namespace means nothing, with a prefix or without, though XHTML's `<style>`
  counts. Nor does one whose prefix isn't declared. A tag with no prefix is SVG's if it has no
  namespace, or that of an outermost `<svg>` with no prefix. So such an `<svg>` is read even if its
  `xmlns` is wrong, though its prefixed form is refused.
- Style sheets in other files aren't read. Nor are a doctype's entities, unless one is the whole of an
  `xmlns` value.
- Other elements, such as circles and images, are ignored, and a `<switch>` hides nothing. A second
  path has the file refused, even if it's hidden. A `<polygon>` that has a `d` is read from that.
- A path that a `<use>` repeats is refused, so a definition needs just one `<use>`. That names it by
  `href`, with any prefix or none, and `%` escapes aren't decoded there.
- A path under any transform but `translate` is refused. CSS counts too, with its `scale`, `rotate`,
  `offset`, `offset-path` and `d`, in any rule of a `<style>`, whatever its selector.
- A path that's hidden is called that, even if it's also transformed or repeated.
- For `display`, as for `fill-rule`, an element's `style` beats its attribute, and the last value in
  a `style` counts. `!important` makes no difference.
- A definition takes its fill rule from itself and the groups up to the one that its `<use>` names,
  and then from that `<use>`. What's further out where it stands, such as `<defs>`, doesn't count.
- Each style sheet is read by itself. A `url()` has no comments in it. What looks like a rule in a
  string or a `url()` counts as one, unless that `url()` is unquoted and has `/*` in it.

### Viewports with `preserveAspectRatio="none"`
- A stretch of up to 1% is allowed.
- One that's inside another is refused if it has no size of its own, even if its `<use>` has one. A
  percentage isn't a size of its own. Otherwise a `<use>`'s width and height each replace those of the
  `<symbol>` or `<svg>` that it names.
- As in Chromium, CSS only sizes an `<svg>` that's outermost or in a `<foreignObject>`. Its `style`
  beats a sheet, whose last rule counts. If CSS makes a side `auto`, the attributes give the
  proportions.
- A side that the file's root lacks is `100%`. In a web page or a `<foreignObject>`, a missing side
  stretches nothing. `100%` each way is refused in a `<foreignObject>`.

### Placements and the search
- The grid has 160 by 160 cells on the frame, and goes on beyond it. Spill counts once for each copy
  on a cell, and overlap once for each copy after the first.
- A placement with more than 6 decimal places is refused, and never rounded.
- Copies are never stretched. The `m` that mirrors one has to be in lower case.
- A free copy's scale is at least 1 / (3 × √copies), to 3 places, unless `--max-scale` is lower.
- The search climbs from 24 first guesses, and the best result wins. `--mirror` adds 24 climbs that
  may mirror, which only win with a higher score. With `--symmetric`, each climb keeps the count of
  middle copies that it began with, which is at most 7 free ones.
- A copy's center line is placed to a millionth of the ruler's unit, before its distance from the
  axis is judged. So a free middle copy's X may have 6 decimal places.
- Free middle copies are numbered before free pairs. A free pair's unmirrored copy comes first, and
  its twin comes next.
- A fixed copy is refused if its twin's X or turn would be beyond what a placement can hold, which is
  about 9.2e12 either way.

### The ornament and the picture
- `--shapes` counts the silhouette and the collage's copies, and not the paper, the ruler or the
  numbered dots. It has to be at least 2 more than `--copies`, for the silhouette and one shape of
  ornament.
- Shapes of one size are all divided or all left, so the picture may have far fewer shapes than it's
  allowed. Sizes are recorded in trillionths of the outline's, and those within a billionth of the
  largest that's still undivided count as one size with it. So if one of them is too small to divide,
  none is divided.
- That has one limit: equal shapes can be split if their size is, to within rounding, one billionth
  below another shape's. Fixed scales of 0.611392, 0.615351 and 0.141542 with `-n 3 --shapes 77`
  divide three of six.
- The picture's positions are rounded to a thousandth of the ruler's unit, after the cells are
  counted. So a cell whose center is that close to an edge may be shown on its other side.
- Each half of the picture zooms out to show whatever spills beyond the frame. It comes out blank if
  a copy is fixed billions of units away.

### Plates
- A plate's shape has the id `outline-` and a 63-bit hash of its path and fill rule. A picture's is
  just `outline`, so two pictures can't be pasted into one page.
- The plate's page is given to a millionth of a millimeter. The report rounds that to a tenth, and
  rounds a half up.
- The rim of an ornament that's one undivided leaf is 2 mm wide, so it reaches the edge of the
  plate's page, give or take the thousandth that positions are rounded to.
- If the plate isn't saved, the fit is still reported, with the message in place of the plate's line.
- A named pipe is refused as a plate. A device, such as `/dev/stdout` with `--out`, is written
  directly, so it may get just a part.
- If `--plate` names a folder, and the outline or `--out` is reached through a link that leads out of
  that folder, the command's access limits deny the link. It then exits with 2, and writes no picture.

### Exit codes
- The exit code is 2 for a wrong option or outline, or for printing into the outline's file, as with
  `>>`. It's 1 if the picture can't be written.
- Only memory limits `--copies` and `--shapes`, and running out of it gives 102.
