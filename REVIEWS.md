# Reviews

## 2027-01-08, at 1d721b4
I found two bugs, both in reading unusual SVG files. I found none in the fit, the growth or the
plate's drawing.

### What I tried
- 1,200 random commands in every mode, with extreme scales and seeds. 141 were refused for too few
  `--copies`. For the rest, a separate script recounted the score, measured the plate's margins,
  compared its shapes with the picture's, ran without `--plate`, and gave the report back to `--fix`.
- About 70 ways to name the files: links, hard links, pipes, devices, folders, closed streams and a
  terminal. Also a plate's save that fails partway, six runs saving one plate, a link that's made
  during a run, and the program's own picture and plate as outlines.
- Over 100 outline files, some in the style of Illustrator, Inkscape and CorelDRAW. I compared 15 of
  them, and four plates, with what Chromium shows.
- Large inputs, each with a plate. 100,000 points take 36 s, 3,000 holes 31 s, 300 copies 46 s and a
  million shapes 2.5 s. 688,000 shapes of a 20,000-point outline take 26 s.

### Bugs
**1. A leaf that its viewport stretches can be read unstretched, with no warning.** Save either of
these as `leaf.svg`, and run `ferns leaf.svg -n 1 --fix 0,0,0,0.5 --shapes 3 --plate p.svg`.

    <svg xmlns="http://www.w3.org/2000/svg" width="200px" height="100" viewBox="0 0 10 10"
      preserveAspectRatio="none"><path d="M5 10L0 5 5 0 10 5Z"/></svg>

    <svg xmlns="http://www.w3.org/2000/svg" width="200" height="200">
      <symbol id="s" width="10" height="10" viewBox="0 0 10 10" preserveAspectRatio="none">
      <path d="M5 10L0 5 5 0 10 5Z"/></symbol><use href="#s" width="200" height="100"/></svg>

- Right: a refusal, with exit code 2. Chromium shows a diamond twice as wide as it's tall, and
  NOTES.md says that such a viewport "is refused if it stretches the path by more than 1%". The first
  file is refused once its `200px` is written `200`.
- Seen: exit code 0, a picture of a square diamond, and `plate 104.0x104.0 mm`. The same happens with
  `width="5cm" height="25mm"` in the first file, and with an `<svg>` in `<defs>` in place of the
  second one's `<symbol>`.

**2. A whole SVG file with some HTML in it is refused as cut short.** This one is minor. Run
`ferns leaf.svg` on:

    <svg xmlns="http://www.w3.org/2000/svg"><path d="M5 10L0 5 5 0 10 5Z"/>
      <foreignObject><textarea xmlns="http://www.w3.org/1999/xhtml"/></foreignObject></svg>

- Right: a picture of the diamond. The file is complete, it has one path, Chromium shows that, and
  NOTES.md says that other elements are ignored.
- Seen: `ferns: the SVG file is cut short`, and exit code 2. The same happens with `<style/>` in place
  of `<textarea/>`, and with `<metadata><p>x</p></metadata><title/><style/>` before the path.

### Gaps for the owner to decide
I saw each of these. README.md or NOTES.md already names or allows them, except where I say so.

A file is lost, or isn't written:
- `ferns leaf --plate p.svg | tee p.svg` exits with 0, and the plate has replaced the picture. The
  command can't see where a pipe leads. This one wasn't named, and README.md now names it.
- `--plate .` stops the picture from being written, with exit code 2, if the outline or `--out` is
  reached through a link that leads out of the folder. The ticket wants the picture to stay, and exit
  code 1. It's wider than NOTES.md says, since a linked folder is enough, as in
  `-o linked/out.svg --plate .`. The message tells the artist to edit package.stet.
- If `--out` becomes a link to the outline during the search, the outline is overwritten.
- `ferns leaf > leaf` is refused, but the shell has emptied the outline by then. `2>> leaf` adds the
  report to it.

The wrong shape is grown, with no warning:
- Holes differ from a browser's if a style sheet sets the fill rule. With `fill-rule:evenodd` on the
  `<svg>` and `nonzero` in the path's class, as CorelDRAW may write, a solid leaf gets a hole. An
  unused class with `evenodd` does that too. A rule in a doctype's entity is missed, so a hole is filled.
- A path that can't be seen becomes the leaf. An icon with an `<ellipse>` and the usual blank box,
  `<path d="M0 0h24v24H0z" fill="none"/>`, grows squares. NOTES.md doesn't name `fill="none"`. A path
  that's hidden by `visibility` or by a style sheet is read too.
- A leaf drawn as a `<polyline>`, with a `<path>` for its stalk, grows just the stalk.
- A square path that's clipped to a circle grows squares. Neither page says that a visible path's
  `clip-path` is ignored.
- Half a leaf and its mirrored `<use>` grow half a leaf, if the link has a `%` escape.
- Points with decimal commas, as in `5,0 10,0`, give a scribble.

A good file is refused, with a message:
- A `<symbol>` in a hidden sprite sheet is called hidden, though its `<use>` is visible.
- An SVG in Latin-1 with an accent in its title, or in UTF-16, "isn't UTF-8 text". Neither page says
  that it has to be.

Two more seem harmless: the three of six equal shapes that NOTES.md gives, and the blank picture for
a copy that's fixed 2,000,000,000 units away.
