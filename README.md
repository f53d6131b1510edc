# Ferns Made of Themselves

`ferns` is a command for a bookplate artist who has sketched a leaf, and wants a version of it that's
built from ever smaller leaves. You give it the leaf's outline, and it draws an SVG picture like this:

![A symmetric maple leaf, from two middle copies and two pairs](pictures/maple.svg)

On the left is the *collage*, which is a few shrunken copies of the outline, fitted back inside it.
On the right is the *ornament*, which grows from the collage. The command *divides* the outline by
putting those copies inside it, then divides each copy in the same way, and so on. It can also save
the ornament alone, ready to place on a bookplate, and that file is called a *plate*.

## Growing an ornament
Run these in the project's folder, and then open tmp/fern.svg in a browser. The first builds the
command. The second fits three copies inside a fern's outline, with one large copy fixed a little way
up the stalk, as suits a fern.

    stet build -o tmp/ferns
    tmp/ferns outlines/fern.txt --copies 3 --fix 49.7,86,2,0.87 -o tmp/fern.svg

The command reports the fit on standard error:

    copy 1: 49.7,86,2,0.87 (fixed)
    copy 2: 50.6,87.8,-57.6,0.33
    copy 3: 48.3,87.4,61.7,0.314
    score 6438: 6632 of 7102 cells covered, less 168 of spill and 26 of overlap
    1142 shapes drawn

Each copy's four numbers are its *placement*, `X,Y,TURN,SCALE`. A placement puts the copy's *foot*,
which is the outline's first point, at `X,Y` on the collage's ruler. It turns the copy clockwise about
its foot by `TURN` degrees, and shrinks it by `SCALE`, which is above 0 and below 1. To keep a copy
that you like, give its placement to `--fix`. The others are *free*, and the command searches for
good places for them.

The *score* is counted on a fine grid. It's the number of the outline's cells that the copies cover,
less the cells where they spill outside it, and less those where they overlap. A *shape* is any copy
of the outline in the picture.

Here are some more to try. With no `--fix`, every copy is free.

    tmp/ferns outlines/beech.txt -o tmp/beech.svg
    tmp/ferns outlines/ginkgo.txt --copies 6 --shapes 600 -o tmp/ginkgo.svg
    tmp/ferns outlines/maple.txt --max-scale 0.5 --seed 2 > tmp/maple.svg

On four cores, five copies take a fraction of a second, 60 take 3 seconds and 300 take half a
minute. A million shapes take 2 seconds and 300 MB of memory, and their plate takes a second more.

## Using your own outline
The outline's file may be an SVG with one `<path>` or `<polygon>`, bare SVG path data, or a list of
`x,y` points, in any units. It has to be UTF-8. Its first point becomes the foot, so start drawing at
the bottom of the stalk. If your file is refused, or gives the wrong shape, see
[the limits on outline files](#limits-on-outline-files).

## Options
| Option | Default | What it does |
|-|-|-|
| `-o`, `--out PATH` | | Saves the picture here. Without it, the picture is printed. |
| `--plate PATH` | | Also saves the ornament alone here. |
| `-n`, `--copies N` | 5 | Sets how many copies the collage has, counting the fixed ones and any twins. |
| `--fix X,Y,TURN,SCALE[,m]` | | Places a copy that never moves. `,m` mirrors it. Repeat it for more. |
| `--shapes N` | 1200 | Limits the shapes in the whole picture. More shapes give smaller leaves. |
| `--max-scale N` | 0.7 | Limits the scale of a free copy. |
| `--rounds N` | 1500 | Sets how many times the search tries to adjust each free copy. |
| `--seed N` | 1 | Chooses the fit. Another seed gives another fit, and the same seed gives the same picture. |
| `--mirror` | | Lets the search mirror free copies. |
| `--symmetric` | | Makes the collage and the ornament symmetric about x = 50. |

## Plates
`--plate` also saves the ornament alone, as an SVG that you can place on a bookplate as it is.

    tmp/ferns outlines/maple.txt -n 6 --symmetric --shapes 400 -o tmp/maple.svg --plate tmp/plate.svg

The plate has the picture's `leaves`, which are its undivided shapes. Behind them are its `washes`,
which are the pale larger shapes that they grew from. It has no paper and no collage. The ornament is
100 mm on its longer side, not counting the thin rim round each shape, and has a margin of 2 mm all
round. The report ends with the page's size:

    plate 96.0x104.0 mm

You can paste the text of several plates into one web page, along with one picture, and each looks
as it does alone.

The picture comes first, and if that fails, no plate is saved. The plate replaces an older file
without asking, but never the picture or the outline. If it isn't saved, the picture stays, and the
command says why and exits with 1.

## Mirrored copies
A placement that ends in `,m`, as in `--fix 48.3,87.4,59,0.314,m`, is flipped left to right about its
foot before it's turned. All that grows inside it is flipped with it, so two mirrors cancel.

`--mirror` lets the search mirror free copies. It takes twice as long, and never scores lower than
the same command without it. Here it makes the fronds on both sides curl up:

    tmp/ferns outlines/fern.txt -n 3 --fix 49.7,86,2,0.87 --mirror --shapes 400 -o pictures/fern.svg

![A fern whose fronds curl up on both sides](pictures/fern.svg)

## Symmetric ornaments
`--symmetric` makes the two sides match. This command gives the picture at the top of this page:

    tmp/ferns outlines/maple.txt -n 6 --symmetric --shapes 400 -o pictures/maple.svg

The axis is x = 50 on the ruler, wherever the foot is. Each copy is one of two kinds:
- It has a *twin*, of the same color. The twin of `X,Y,TURN,SCALE` is `100-X,Y,-TURN,SCALE`, mirrored
  the other way. Turns that differ by a multiple of 360 match.
- It's a *middle* copy, with no twin. Its turn is a multiple of 180, and its own center line (the
  outline's x = 50, as placed) is less than 1 from the axis.

A fixed copy that needs a twin pairs with the first later one that fits and is still unpaired. If
there's none, its twin is added after the copies that you gave, and is fixed too. `--copies` has to
leave room for those. The search chooses how many of the free copies are pairs, and how many stand
upright on the axis. Adding `--mirror` changes nothing. The report names each pair:

    copy 1: 30,80,-25,0.4 (fixed)
    copy 2: 70,80,25,0.4,m (fixed) (twin of 1)

Any outline is accepted, but a lopsided one leaves the ornament a little uneven, and so does a fixed
middle copy that's off the axis. Where shapes overlap, the one on top may differ from side to side.

## What's proved, and what's only tested
The program is written in Stet, whose compiler proves the claims that are written in its source.
`stet prove` checks those proofs, and `stet test --scripts` runs the tests.

### Proved
These hold for every input, unless the run panics, which means that it stops on an internal error,
or runs out of memory:
- The growth always ends. Each shape of the ornament but the first is made from an earlier one by one
  of the placements, and is smaller than it. Here and below, a size is the number that the program
  records for a shape.
- The largest shapes are divided first, and each gets every placement just once. None under a
  thousandth of the outline is divided. A larger one is only left whole if there's no room to divide
  it along with all that are as large, give or take a billionth of the outline.
- The ornament's list of washes and leaves is just what grows from the collage's placements and the
  outline's foot, in all the room that `--shapes` leaves.
- The collage has just as many copies as you asked for, and each fixed one has exactly the numbers
  and the mirroring that you gave. Apart from their twins, no other copy is larger than
  `--max-scale`, or is mirrored without `--mirror` or `--symmetric`.
- With `--symmetric`, every copy is a middle one or has an exact twin of its own, and never both.
  Twins have one color in the collage. A free middle copy is upright, unmirrored and on the axis.
  Finding a copy's center line is only tested.
- Whatever grows from one twin grows from the other, by the same placements and to the same size,
  wherever the growth stops. That it's drawn as a mirror image, in one color, is only tested.
- An adjustment moves one copy or one pair. It's kept if it raises the score, and otherwise changes
  nothing. That score is always what a fresh count of the placements would give.
- A search that may mirror scores at least as well as the same search that may not.
- The search adjusts several first guesses, and none of them ends with a lower score than it
  began with. The result scores at least as well as the best of them does at its end.
- The list of shapes to draw is never longer than `--shapes`. The SVG writer is given that list, and
  the outline that was scored.
- No picture or plate is printed or saved if the outline's file is refused. Which files are refused
  is only tested.
- A picture or plate is only saved once the system has said that its file isn't the outline's. The
  same is asked before printing to anything but a terminal, though there the command goes on if the
  system can't tell.
- A plate is only saved after the picture is written, and once the system has said that they aren't
  the same file.
- For a given outline, `--plate` changes neither the fit nor the list of shapes. The plate is made
  from the same list and outline as the picture. That the picture is still written, with the same
  bytes, is only tested, and a `--plate` that names a folder can prevent it (see NOTES.md).
- The rectangle that's measured around some shapes holds all their corners. That the plate is cropped
  to its ornament, with nothing cut off, is only tested.

Asking the system whether two files are the same can't protect you from:
- A file that's moved or linked during the run. The picture's file is checked before the search.
- Your shell's `>`, which empties a file before the command starts, or standard error that's sent to
  the outline.
- A pipe. With `--plate p.svg | tee p.svg`, the plate replaces the picture.

That every scale is above 0 and below 1 is checked when the command starts.

### Only tested
The proofs start from the options as they were read, and stop at the list of shapes. They take the
geometry and the count of cells as given. So only tests check the following:
- Options, outlines, fill rules and placements are read rightly, and the search gets your `--rounds`,
  `--seed` and `--mirror`.
- The prefixes of tags in SVG's namespace make no difference, and a stretched viewport is refused.
- Fixed copies pair up as described above, added twins come in order, and the command is refused if
  there's no room for them.
- Giving a report's placements back to `--fix` gives the same picture.
- Shapes are moved, flipped, turned and scaled rightly, so that each is drawn at its recorded size.
- Shapes of one true size are divided together, with one rare exception (see NOTES.md).
- The grid's cells are counted and scored rightly. Tests compare them with a model that visits every
  cell.
- The search finds a good fit, though that needn't be the best one.
- The picture and the report are right. Tests read the SVG back, and compare its outline, holes,
  copies, dots and ornament with a slow model's, for the placements in the report. They count the
  reported score afresh too, from the picture's own outline and under either fill rule.
- The plate and its size are right. Tests read it back, compare its ornament with the picture's, and
  measure its margins and rims. They also compare the picture with and without `--plate`.
- Plates can share a page. Tests paste them together, and follow each shape's link.
- The SVG is what's printed or saved, and it and the plate are each saved whole or not at all.

## Limits on outline files
### Lists of points
In a file of only numbers and comments, each line has to hold whole pairs, so `x,y,z` rows are
refused. But decimal commas or four columns can't be told from more points, and give a wrong outline.
Path data with commands, and a `<polygon>`, may break their lines anywhere.

A list of points has just one ring, even if it has a blank line in it. To give a leaf a hole, use
path data.

### What an SVG's path becomes
A visible path's `clip-path` and `fill="none"` are ignored. No viewport crops it either, so a speck
off the page counts as part of the leaf. An SVG's tags may have any prefix that stands for SVG's
namespace, as in `<ns0:path>`.

### Holes
An SVG's `fill-rule` decides where the holes are, in the score and in every shape. The command takes
the first `evenodd` or `nonzero` that it finds:
1. It looks on the path. On any one element, `style` beats the attribute.
2. It looks on the elements around the path, nearest first. For a *definition*, which is a path in
   `<defs>` or a `<symbol>`, that means its `<use>` and what's around that.
3. It looks in the file's `<style>` sheets, where the last one counts. Selectors aren't matched, so a
   rule that's meant for something else counts too.

Otherwise, and for bare path data or points, it's nonzero: a hole has to run the other way round.

### Hidden paths
An SVG is refused if its path is hidden: if it's in a `<clipPath>`, `<mask>`, `<marker>` or
`<pattern>`, or has `display` set to `none`, on itself or on an element around it. So is a definition
that has no `<use>`, or a hidden one. That goes for a photo that's clipped to a leaf too. Style sheets
aren't consulted for `display`, so one can hide a path unnoticed.

That has two more limits. `visibility`, opacity and a `<use>` in an unused definition hide nothing,
so such a path is read though it can't be seen. And a definition inside a hidden element is refused,
though a browser shows it through a visible `<use>`, as with a sprite sheet.

### Stretched paths
With `preserveAspectRatio="none"`, an SVG is refused if its size stretches the leaf. It's also refused
if its width and height can't be compared, as with `10em` by `50%`, `50%` by `50%`, a `calc()`, or a
width with no height. Two lengths can be compared if they have the same unit, other than `%`, or if
both have fixed ones, such as `px`, `mm` or `in`. An outermost `<svg>` with no size, or `100%` each
way, is read. A style sheet's size only counts under a simple selector, such as `svg`, `#leaf` or
`svg.leaf`, outside any `@media`. Other CSS, such as `max-width`, can stretch a leaf unnoticed.
