# Reviews

## 2027-01-08, at 1d721b4
I found two bugs, both in reading unusual SVG files. I found none in the fit, the growth or the
plate's drawing.

### What I tried
- 1,200 random commands in every mode, with extreme scales and seeds. 141 were refused for too few
  `--copies`. For the rest, a separate script recounted the score, measured the plate's margins,
  compared its shapes with the picture's, ran without `--plate`, and gave the report back to `--fix`.
- About 70 ways to name the files: links, hard links, pipes, devices, folders, closed streams and a
  terminal. Also a plate's save that fails partway, six runs saving one plate, a link that's made
  during a run, and the program's own picture and plate as outlines.
- Over 100 outline files, some in the style of Illustrator, Inkscape and CorelDRAW. I compared 15 of
  them, and four plates, with what Chromium shows.
- Large inputs, each with a plate. 100,000 points take 36 s, 3,000 holes 31 s, 300 copies 46 s and a
  million shapes 2.5 s. 688,000 shapes of a 20,000-point outline take 26 s.

### Bugs
**1. A leaf that its viewport stretches can be read unstretched, with no warning.** Save either of
these as `leaf.svg`, and run `ferns leaf.svg -n 1 --fix 0,0,0,0.5 --shapes 3 --plate p.svg`.

    <svg xmlns="http://www.w3.org/2000/svg" width="200px" height="100" viewBox="0 0 10 10"
      preserveAspectRatio="none"><path d="M5 10L0 5 5 0 10 5Z"/></svg>

    <svg xmlns="http://www.w3.org/2000/svg" width="200" height="200">
      <symbol id="s" width="10" height="10" viewBox="0 0 10 10" preserveAspectRatio="none">
      <path d="M5 10L0 5 5 0 10 5Z"/></symbol><use href="#s" width="200" height="100"/></svg>

- Right: a refusal, with exit code 2. Chromium shows a diamond twice as wide as it's tall, and
  NOTES.md says that such a viewport "is refused if it stretches the path by more than 1%". The first
  file is refused once its `200px` is written `200`.
- Seen: exit code 0, a picture of a square diamond, and `plate 104.0x104.0 mm`. The same happens with
  `width="5cm" height="25mm"` in the first file, and with an `<svg>` in `<defs>` in place of the
  second one's `<symbol>`.

**2. A whole SVG file with some HTML in it is refused as cut short.** This one is minor. Run
`ferns leaf.svg` on:

    <svg xmlns="http://www.w3.org/2000/svg"><path d="M5 10L0 5 5 0 10 5Z"/>
      <foreignObject><textarea xmlns="http://www.w3.org/1999/xhtml"/></foreignObject></svg>

- Right: a picture of the diamond. The file is complete, it has one path, Chromium shows that, and
  NOTES.md says that other elements are ignored.
- Seen: `ferns: the SVG file is cut short`, and exit code 2. The same happens with `<style/>` in place
  of `<textarea/>`, and with `<metadata><p>x</p></metadata><title/><style/>` before the path.

### Gaps for the owner to decide
I saw each of these. README.md or NOTES.md already names or allows them, except where I say so.

A file is lost, or isn't written:
- `ferns leaf --plate p.svg | tee p.svg` exits with 0, and the plate has replaced the picture. The
  command can't see where a pipe leads. This one wasn't named, and README.md now names it.
- `--plate .` stops the picture from being written, with exit code 2, if the outline or `--out` is
  reached through a link that leads out of the folder. The ticket wants the picture to stay, and exit
  code 1. It's wider than NOTES.md says, since a linked folder is enough, as in
  `-o linked/out.svg --plate .`. The message tells the artist to edit package.stet.
- If `--out` becomes a link to the outline during the search, the outline is overwritten.
- `ferns leaf > leaf` is refused, but the shell has emptied the outline by then. `2>> leaf` adds the
  report to it.

The wrong shape is grown, with no warning:
- Holes differ from a browser's if a style sheet sets the fill rule. With `fill-rule:evenodd` on the
  `<svg>` and `nonzero` in the path's class, as CorelDRAW may write, a solid leaf gets a hole. An
  unused class with `evenodd` does that too. A rule in a doctype's entity is missed, so a hole is filled.
- A path that can't be seen becomes the leaf. An icon with an `<ellipse>` and the usual blank box,
  `<path d="M0 0h24v24H0z" fill="none"/>`, grows squares. NOTES.md doesn't name `fill="none"`. A path
  that's hidden by `visibility` or by a style sheet is read too.
- A leaf drawn as a `<polyline>`, with a `<path>` for its stalk, grows just the stalk.
- A square path that's clipped to a circle grows squares. Neither page says that a visible path's
  `clip-path` is ignored.
- Half a leaf and its mirrored `<use>` grow half a leaf, if the link has a `%` escape.
- Points with decimal commas, as in `5,0 10,0`, give a scribble.

A good file is refused, with a message:
- A `<symbol>` in a hidden sprite sheet is called hidden, though its `<use>` is visible.
- An SVG in Latin-1 with an accent in its title, or in UTF-16, "isn't UTF-8 text". Neither page says
  that it has to be.

Two more seem harmless: the three of six equal shapes that NOTES.md gives, and the blank picture for
a copy that's fixed 2,000,000,000 units away.

## 2027-01-08, at 82d4319
A second look, at what the review above left out. The code hasn't changed, so its bugs and gaps
still stand. I found two more bugs in reading unusual SVG files, and two more ways into its bug 1.
I found none in path data, the fit, the growth or saving files.

### What I tried
- 1,500 random paths, with every command and way of writing numbers. 15 were refused as too thin,
  and the rest have the shape that Chromium gives them.
- 600 random commands without `--plate`, against a build from before the ticket. The pictures,
  reports and exit codes are the same, byte for byte. The 569 ornaments agree with a separate model
  that has exact sizes, and 50 symmetric ones mirror in shape and color (40 shapes sampled in each).
- About 60 SVG files beside Chromium's view of them, with prefixes, CDATA, comments, scripts and odd
  CSS. One SVG cut at each of its bytes, which is always refused. Odd point lists and extreme arcs.
- About 45 odd options and file names, appending redirects, signals during the search, kills around
  a save, an outline that's removed or replaced during a run, and one, two and four cores.
- Outlines with a known perfect fit. A square and a triangle score 97% of it or more, and an L of
  four copies 84%. A hatched leaf of 200 strokes takes 33 s, and an SVG with a 60 MB photo 1 s.

### Bugs
Save each file as `leaf.svg`, and run `ferns leaf.svg -n 1 --fix 0,0,0,0.5 --shapes 3`.

**3. An SVG whose tags have a namespace prefix is refused or misread.** Python's ElementTree saves
any SVG like this by default:

    <ns0:svg xmlns:ns0="http://www.w3.org/2000/svg"><ns0:path d="M5 10L0 5 5 0 10 5Z"/></ns0:svg>

- Right: a picture of the diamond. It's an SVG with one path, Chromium shows it, and neither page
  rules out a prefix.
- Seen: exit code 2, and `an SVG file has to have just one <path> or <polygon>, so combine yours into
  one`, though there's nothing to combine.

If only some tags have a prefix, the wrong shape is grown with no warning:

    <svg xmlns="http://www.w3.org/2000/svg" xmlns:svg="http://www.w3.org/2000/svg">
      <path d="M5 10L0 5 5 0 10 5Z"/><svg:path d="M0 0H3V3H0Z"/></svg>

- Right: a refusal. Chromium shows both paths, and NOTES.md says that a file with several is refused.
- Seen: exit code 0, and the diamond alone. Likewise, a file's only `<path>` is grown when it's in an
  `<svg:clipPath>`, though README.md says that it's refused as hidden.

**4. A style sheet's rules are missed after a `url()` that has `/*` in it.** This one is minor, since
few files will have that.

    <svg xmlns="http://www.w3.org/2000/svg">
      <style>.x{background:url(a/*.png)} path{fill-rule:evenodd}</style>
      <path d="M0 0H10V10H0Z M3 3H7V7H3Z"/></svg>

- Right: a square with a hole, and `score 3456`, as with `url(a/b.png)`. CSS has no comments inside a
  `url()`, and README.md says that a sheet's last `fill-rule` counts.
- Seen: exit code 0, a solid square, and `score 6400`. A `path{transform:scale(1,.5)}` in that place
  is missed too, so a leaf that Chromium squashes is grown unsquashed, and not refused.

**More of bug 1.** Chromium shows each of these twice as wide as it's tall, so each should be refused.
Both exit with 0, and grow a square diamond. The second is refused once its `<metadata>` is removed.

    <svg xmlns="http://www.w3.org/2000/svg" style="width:200px;height:100px" viewBox="0 0 10 10"
      preserveAspectRatio="none"><path d="M5 10L0 5 5 0 10 5Z"/></svg>

    <svg xmlns="http://www.w3.org/2000/svg" width="200" height="100"><metadata><p>x</p></metadata>
      <svg viewBox="0 0 10 10" preserveAspectRatio="none"><path d="M5 10L0 5 5 0 10 5Z"/></svg></svg>

### Gaps for the owner to decide
I saw each of these. README.md and NOTES.md don't name them, except where I say so.

The wrong shape is shown or grown, with no warning:
- **Two plates in one document take the first one's leaf.** Each names its shape `outline`. With a
  maple's plate and then a fern's written into one web page, the fern is made of maple leaves, and
  is cut off at its sides. Plates that are placed by `<img>` are right. I had no drawing program to try.
- A stray speck in the path counts, even if it's off the SVG's page. With `M100 0h2v2h-2z` added to
  the diamond on a page that's 10 wide, the leaf is a tenth of the frame, and is fitted on 121 cells.
- A path is read whole though an inner `<svg>` crops it. It's also read if it's the branch of a
  `<switch>` that isn't shown, and a `<polygon>` with a stray `d` is read from that, not its points.
- A sheet's `path{fill-rule:evenodd}` loses to the attribute `fill-rule="nonzero"`, as README.md
  says. In a browser it wins, so a hole is filled.
- A list of points has one ring, so a hole that's given after a blank line is joined to the edge. A
  list that's cut short inside its last number is taken as it is.

A file with one visible leaf is refused, with a message. NOTES.md allows all of these:
- Its other path is hidden: an arrowhead's marker, a page's clip, a hidden layer or an empty `d`. The
  advice to combine them into one would spoil the leaf.
- Its transform is `matrix(1,0,0,1,0,0)`, which changes nothing, or a flip, as tracing programs write.
- It's a definition with one visible `<use>`, and another in a mask.
