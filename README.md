# Ferns Made of Themselves

`ferns` fits a few shrunken copies of an outline back inside it, and repeats those placements to
grow a leaf that's made of ever smaller leaves. It writes one SVG, with the collage on the left and
the ornament on the right.

    stet build -o tmp/ferns

    tmp/ferns outlines/beech.txt -o tmp/beech.svg
    tmp/ferns outlines/fern.txt --copies 3 --fix 49.7,86,2,0.87 -o tmp/fern.svg
    tmp/ferns outlines/ginkgo.txt --copies 6 --shapes 600 -o tmp/ginkgo.svg
    tmp/ferns outlines/maple.txt --max-scale 0.5 --seed 2 > tmp/maple.svg

## The outline
The file may be an SVG with one `<path>` or `<polygon>`, bare SVG path data, or a list of `x,y`
points, in any units. Its first point is its *foot*, so start drawing at the bottom of the stalk.

## Options
| Option | Default | What it sets |
|-|-|-|
| `-o`, `--out PATH` | | Where to save the picture. Without it, the picture is printed. |
| `-n`, `--copies N` | 5 | How many copies the collage has, with the fixed ones. |
| `--fix X,Y,TURN,SCALE` | | A copy that never moves. Repeat it for more. |
| `--shapes N` | 1200 | The most copies of the outline in the whole picture. More give smaller leaves. |
| `--max-scale N` | 0.7 | The largest that a copy may be, unless it's fixed. |
| `--rounds N` | 1500 | How many times to try adjusting each copy. |
| `--seed N` | 1 | Another seed gives another fit. The same seed gives the same picture. |

A placement puts the copy's foot at `X,Y`, which you can read off the collage's ruler. It turns the
copy clockwise about its foot by `TURN` degrees, and shrinks it by `SCALE`, which is above 0 and
below 1. For a fern, fix one large copy a little way up the stalk, as the second example does.

The fit is reported on standard error. To keep a copy that you like, give its numbers to `--fix`.

    copy 1: 49.7,86,2,0.87 (fixed)
    copy 2: 50.6,87.8,-57.6,0.33
    copy 3: 48.3,87.4,61.7,0.314
    score 6438: 6632 of 7102 cells covered, less 168 of spill and 26 of overlap
    1142 shapes drawn

In a drawing program, the group `ornament` is the part to lift onto a bookplate. It holds `leaves`,
and behind them `washes`, which are the pale larger shapes that they grew from.

On four cores, five copies take a fraction of a second, 60 take 3 seconds and 300 take half a
minute. A million shapes take 2 seconds and 300 MB of memory.

## What's proved, and what isn't
Proved for every input:
- Each shape of the ornament but the first has a smaller recorded size than the one it came from,
  and is made from that one by one of the placements. The growth always ends.
- The collage has just as many copies as you asked for, and each fixed one has exactly the numbers
  that you gave. No other copy is larger than `--max-scale`.
- An adjustment is kept only if it raises the score, and otherwise changes nothing. That score is
  always what a fresh count of the placements would give.
- The list of shapes to draw is never longer than `--shapes`.

Checked when the command starts: every scale is above 0 and below 1, and `--out` isn't the outline.

Only tested:
- Reading outlines and placements, and the geometry of moving, turning and scaling, such as that a
  shape is drawn at its recorded size.
- That the grid's cells are counted rightly, against a model that visits every cell.
- That the search finds a good fit. It needn't be the best one.
- That the ornament in the picture is the one that grows from the collage beside it.
- That the SVG has each listed shape once and in its place, and is saved whole or not at all.
