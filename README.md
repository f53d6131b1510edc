# Ferns Made of Themselves

`ferns` fits a few shrunken copies of an outline back inside it, and repeats those placements to
grow a leaf that's made of ever smaller leaves. It writes one SVG, with the collage on the left and
the ornament on the right. It can also save the ornament alone, as a plate.

    stet build -o tmp/ferns

    tmp/ferns outlines/beech.txt -o tmp/beech.svg
    tmp/ferns outlines/fern.txt --copies 3 --fix 49.7,86,2,0.87 -o tmp/fern.svg
    tmp/ferns outlines/ginkgo.txt --copies 6 --shapes 600 -o tmp/ginkgo.svg
    tmp/ferns outlines/maple.txt --max-scale 0.5 --seed 2 > tmp/maple.svg

## The outline
The file may be an SVG with one `<path>` or `<polygon>`, bare SVG path data, or a list of `x,y`
points, in any units. Its first point is its *foot*, so start drawing at the bottom of the stalk.
An SVG's tags may have any prefix that stands for SVG, as in `<ns0:path>`.

In a file of only numbers and comments, each line has to hold whole pairs, so `x,y,z` rows are
refused. But decimal commas or four columns can't be told from more points, and give a wrong outline.
Path data with commands, and a `<polygon>`, may break their lines anywhere.

An SVG's `fill-rule` decides where the holes are, in the score and in every shape. The rule is the
first `evenodd` or `nonzero` that's found:
1. On the path. On any one element, `style` beats the attribute.
2. On the nearest element around it. For a definition, that means its `<use>` and what's around that.
3. In the file's `<style>` sheets, where the last one counts. Selectors aren't matched, so a rule
   that's meant for something else counts too.

Otherwise, and for bare path data or points, it's nonzero: a hole has to run the other way round.

An SVG is refused if its path is hidden: if it's in a `<clipPath>`, `<mask>`, `<marker>` or
`<pattern>`, or has `display` set to `none`, on itself or on an element around it. So is a definition
that has no `<use>`, or a hidden one. That goes for a photo that's clipped to a leaf too. Style sheets
aren't consulted for `display`, so one can hide a path unnoticed.

That has two more limits. `visibility`, opacity and a `<use>` in an unused definition hide nothing,
so such a path is read though it can't be seen. And a definition inside a hidden element is refused,
though a browser shows it through a visible `<use>`, as with a sprite sheet.

With `preserveAspectRatio="none"`, an SVG is refused if its size stretches the leaf. It's also refused
if its width and height can't be compared, as with `10em` by `50%`, `50%` by `50%`, a `calc()`, or a
width with no height. Two lengths can be compared if they have the same unit, other than `%`, or if
both have fixed ones, such as `px`, `mm` or `in`. An outermost `<svg>` with no size, or `100%` each
way, is read. A style sheet's size only counts under a simple selector, such as `svg`, `#leaf` or
`svg.leaf`, outside any `@media`. Other CSS, such as `max-width`, can stretch a leaf unnoticed.

## Options
| Option | Default | What it sets |
|-|-|-|
| `-o`, `--out PATH` | | Where to save the picture. Without it, the picture is printed. |
| `--plate PATH` | | Where to save the ornament alone, as well. |
| `-n`, `--copies N` | 5 | How many copies the collage has, with the fixed ones and their twins. |
| `--fix X,Y,TURN,SCALE[,m]` | | A copy that never moves. `,m` mirrors it. Repeat it for more. |
| `--shapes N` | 1200 | The most copies of the outline in the whole picture. More give smaller leaves. |
| `--max-scale N` | 0.7 | The largest that a copy may be, unless it's fixed. |
| `--rounds N` | 1500 | How many times to try adjusting each copy. |
| `--seed N` | 1 | Another seed gives another fit. The same seed gives the same picture. |
| `--mirror` | | Lets the search mirror free copies. |
| `--symmetric` | | Makes the collage and the ornament symmetric about x = 50. |

A placement puts the copy's foot at `X,Y`, which you can read off the collage's ruler. It turns the
copy clockwise about its foot by `TURN` degrees, and shrinks it by `SCALE`, which is above 0 and
below 1. For a fern, fix one large copy a little way up the stalk, as the second example does.

The fit is reported on standard error. To keep a copy that you like, give its numbers to `--fix`.

    copy 1: 49.7,86,2,0.87 (fixed)
    copy 2: 50.6,87.8,-57.6,0.33
    copy 3: 48.3,87.4,61.7,0.314
    score 6438: 6632 of 7102 cells covered, less 168 of spill and 26 of overlap
    1142 shapes drawn

On four cores, five copies take a fraction of a second, 60 take 3 seconds and 300 take half a
minute. A million shapes take 2 seconds and 300 MB of memory, and their plate takes a second more.

## Plates
`--plate` also saves the ornament alone, as an SVG that you can place on a bookplate as it is.

    tmp/ferns outlines/maple.txt -n 6 --symmetric --shapes 400 -o tmp/maple.svg --plate tmp/plate.svg

The plate has the picture's `leaves`, and behind them its `washes`, which are the pale larger shapes
that they grew from. It has no paper and no collage. The ornament is 100 mm on its longer side, not
counting the rims, and has a margin of 2 mm all round. The report ends with the page's size:

    plate 96.0x104.0 mm

You can paste the text of several plates into one web page, along with one picture, and each looks
as it does alone.

The picture comes first, and if that fails, no plate is saved. The plate replaces an older file
without asking, but never the picture or the outline. If it isn't saved, the picture stays, and the
command says why and exits with 1.

## Mirrored copies
A placement that ends in `,m`, as in `--fix 48.3,87.4,59,0.314,m`, is flipped left to right about its
foot before it's turned. All that grows inside it is flipped with it, so two mirrors cancel.

`--mirror` lets the search mirror free copies. It takes twice as long, and never scores lower than
the same command without it. Here it makes the fronds on both sides curl up:

    tmp/ferns outlines/fern.txt -n 3 --fix 49.7,86,2,0.87 --mirror --shapes 400 -o pictures/fern.svg

![A fern whose fronds curl up on both sides](pictures/fern.svg)

## Symmetric ornaments
    tmp/ferns outlines/maple.txt -n 6 --symmetric --shapes 400 -o pictures/maple.svg

![A symmetric maple leaf, from two middle copies and two pairs](pictures/maple.svg)

The axis is x = 50 on the ruler, wherever the foot is. Each copy is one of two kinds:
- It has a *twin*, of the same color. The twin of `X,Y,TURN,SCALE` is `100-X,Y,-TURN,SCALE`, mirrored
  the other way. Turns that differ by a multiple of 360 match.
- It's a *middle* copy, with no twin. Its turn is a multiple of 180, and its own center line (the
  outline's x = 50, as placed) is less than 1 from the axis.

A fixed copy that needs a twin pairs with the first later one that fits and is still unpaired. If
there's none, its twin is added after the copies that you gave, and is fixed too. `--copies` has to
leave room for those. The search chooses how many of the free copies are pairs, and how many stand
upright on the axis. Adding `--mirror` changes nothing. The report names each pair:

    copy 1: 30,80,-25,0.4 (fixed)
    copy 2: 70,80,25,0.4,m (fixed) (twin of 1)

Any outline is accepted, but a lopsided one leaves the ornament a little uneven, and so does a fixed
middle copy that's off the axis. Where shapes overlap, the one on top may differ from side to side.

## What's proved, and what isn't
Proved for every input, unless the run panics or runs out of memory:
- The growth always ends. Each shape of the ornament but the first is made from an earlier one by one
  of the placements, and is smaller than it. Here and below, a size is the number that the program
  records for a shape.
- The largest shapes are divided first, and each gets every placement just once. None under a
  thousandth of the outline is divided. A larger one is only left whole if there's no room to divide
  it along with all that are as large, give or take a billionth of the outline.
- The ornament's list of washes and leaves is just what grows from the collage's placements and the
  outline's foot, in all the room that `--shapes` leaves.
- The collage has just as many copies as you asked for, and each fixed one has exactly the numbers
  and the mirroring that you gave. Apart from their twins, no other copy is larger than
  `--max-scale`, or is mirrored without `--mirror` or `--symmetric`.
- With `--symmetric`, every copy is a middle one or has an exact twin of its own, and never both.
  Twins have one color in the collage. A free middle copy is upright, unmirrored and on the axis.
  Finding a copy's center line is only tested.
- Whatever grows from one twin grows from the other, by the same placements and to the same size,
  wherever the growth stops. That it's drawn as a mirror image, in one color, is only tested.
- An adjustment moves one copy or one pair. It's kept if it raises the score, and otherwise changes
  nothing. That score is always what a fresh count of the placements would give.
- A search that may mirror scores at least as well as the same search that may not.
- The search adjusts several first guesses, and none of them ends with a lower score than it
  began with. The result scores at least as well as the best of them does at its end.
- The list of shapes to draw is never longer than `--shapes`. The SVG writer is given that list, and
  the outline that was scored.
- No picture or plate is printed or saved if the outline's file is refused. Which files are refused
  is only tested.
- A picture or plate is only saved once the system has said that its file isn't the outline's. The
  same is asked before printing to anything but a terminal, though there the command goes on if the
  system can't tell.
- A plate is only saved after the picture is written, and once the system has said that they aren't
  the same file.
- For a given outline, `--plate` changes neither the fit nor the list of shapes. The plate is made
  from the same list and outline as the picture. That the picture is still written, with the same
  bytes, is only tested, and a `--plate` that names a folder can prevent it (see NOTES.md).
- The rectangle that's measured around some shapes holds all their corners. That the plate is cropped
  to its ornament, with nothing cut off, is only tested.

Asking the system whether two files are the same can't protect you from:
- A file that's moved or linked during the run. The picture's file is checked before the search.
- Your shell's `>`, which empties a file before the command starts, or standard error that's sent to
  the outline.
- A pipe. With `--plate p.svg | tee p.svg`, the plate replaces the picture.

Checked when the command starts: every scale is above 0 and below 1.

The proofs start from the options as they were read and stop at the list of shapes, and they take
the geometry and the count of cells as given. So these are only tested:
- Reading options, outlines, fill rules and placements, and that the search gets your `--rounds`,
  `--seed` and `--mirror`.
- That an SVG's prefixes make no difference, and that a stretched viewport is refused.
- Which fixed copies pair with which, the order of added twins, and when there's no room for them.
- That giving a report's placements back to `--fix` gives the same picture.
- The geometry of moving, flipping, turning and scaling, such as that a shape is drawn at its
  recorded size.
- That shapes of one true size are divided together, which has a rare exception (see NOTES.md).
- That the grid's cells are counted and scored rightly, against a model that visits every cell.
- That the search finds a good fit. It needn't be the best one.
- The SVG and the report. Tests read the SVG back, and compare its outline, holes, copies, dots and
  ornament with a slow model's, for the placements in the report. They count the reported score
  afresh too, from the picture's own outline and under either fill rule.
- The plate's SVG and its size. Tests read it back, compare its ornament with the picture's, and
  measure its margins and rims. They also compare the picture with and without `--plate`.
- That plates can share a page. Tests paste them together, and follow each shape's link.
- That the SVG is what's printed or saved, and that it and the plate are saved whole or not at all.
