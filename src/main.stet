// The command: it reads an outline, writes the picture and any plate, and reports the fit.
import cli
import error
import io
import system
import ./collage { Collage }
import ./coverage { Grid }
import ./drawing { Drawing }
import ./fit { Copies }
import ./outline
import ./placement { Placement, Point, Scale }
import ./report
import ./svg
import ./symmetry

// Fits shrunken copies of an outline back inside it, and grows them into an SVG ornament.
data Options {
  outline: cli.File,  // SVG path data, a list of points, or an SVG file with one path
  out: cli.File?,  // save the picture here, and don't print it
  plate: cli.File?,  // also save the ornament alone here, 100 mm on its longer side
  copies: Copies = 5,  // how many copies the collage has, with the fixed ones
  fixed: List<Placement>,  // fix a copy, with its first point at X,Y on the ruler; m mirrors it
  shapes: Int = 1200,  // the most shapes that the picture may have
  max_scale: Scale = 0.7,  // the largest that a copy may be, unless it's fixed
  rounds: Size = 1500,  // how many times to try adjusting each copy
  seed: Int = 1,  // another seed gives another fit
  mirror: Bool,  // let the search mirror free copies
  symmetric: Bool,  // give each copy a mirrored twin across x = 50, unless it stands on that line
}
  where symmetric or fixed.size <= copies, "there are more --fix placements than --copies",
    drawing.has_room(shapes, copies), "--shapes has to be at least 2 more than --copies"

Options is cli.Cli {
  outline as "OUTLINE"
  out as "-o --out"
  copies as "-n --copies"
  fixed as "--fix X,Y,TURN,SCALE[,m]"
}

// Which fixed copies need a twin depends on the outline's foot, so they can only be counted here.
fn request_of(options: Options, foot: Point) -> fit.Request {
  Options { copies, fixed, max_scale, rounds, seed, .. } = options
  if not options.symmetric {
    mode: fit.Mode = if options.mirror { :mirror } else { :plain }
    return fit.Request { copies, fixed, max_scale, rounds, seed, mode }
  }

  symmetry.Pairing { placements, twins } = symmetry.pair_off(fixed, foot)
  if placements.size > copies {
    fail error.other(
      "--copies has to be at least {placements.size}, for the fixed copies and their twins"
    )
  }

  fit.Request { copies, fixed: placements, max_scale, rounds, seed, mode: :symmetric, twins }
}

fn design(grid: Grid, options: Options) -> (Collage, Drawing) {
  from grid
  claim options.symmetric or succeeds
  claim if succeeds {
    identical(result.0.grid, grid)
      and identical(result.1, drawing.draw(result.0, options.shapes))
      and result.1.shape_count() <= options.shapes
      and result.1.copies.size == options.copies
  }

  claim if succeeds {
    every at, fixed in options.fixed {
      result.0.placements[at] == fixed
        and identical(result.1.copies[at].transform, fixed.transform(grid.outline.foot()))
    }
  }

  // Any other copy is the twin of one that was given, or keeps to the limits on free copies.
  claim if succeeds {
    every at in options.fixed.size..options.copies {
      (result.0.twins.get(at) is some(other) and other < options.fixed.size)
        or (result.0.placements[at].scale <= options.max_scale
          and (options.mirror or options.symmetric or not result.0.placements[at].is_mirrored))
    }
  }

  claim if succeeds {
    if options.symmetric {
      symmetry.is_symmetric(result.0.placements, result.0.twins, grid.outline.foot())
    } else {
      every at in 0..options.copies { not result.0.twins.has(at) }
    }
  }

  found = fit.best_collage(grid, request_of(options, grid.outline.foot()))
  picture = drawing.draw(found, options.shapes)
  (found, picture)
}

fn read_grid(file: Path) -> Grid {
  text = io.read_text(file)
  sketch = outline.parse(text) catch e { fail error.other(system.unquoted_line("{e}")) }
  Grid.of(sketch) else fail error.other("the outline is too thin to hold any copies")
}

fn check_picture_spares_outline(options: Options) {
  if options.out is some(out) and io.is_same_file(options.outline.path(), out.path()) {
    fail error.other("--out would overwrite the outline")
  }

  if options.out is none and prints_into(options.outline.path()) {
    fail error.other("printing would overwrite the outline")
  }
}

// The picture has to be written first, since a name that doesn't exist yet can't be compared.
fn check_plate_spares_outline_and_picture(plate: Path, options: Options) {
  if io.is_same_file(options.outline.path(), plate) {
    fail error.other("--plate would overwrite the outline")
  }

  if io.is_same_file(options.out?.path() else standard_output(), plate) {
    fail error.other("--plate would replace the picture")
  }
}

// An outline may be typed at the terminal that shows the picture. And if the system won't say where
// the output leads, that's no reason not to print.
fn prints_into(file: Path) -> Bool {
  if Terminal.is_terminal(:output) { return false }
  io.is_same_file(file, standard_output()) catch _ { false }
}

fn standard_output() -> Path { "/dev/stdout" }

// There's one way to write the picture, and one to save the plate.
claim never uses files except [files.read, io.save_or_print, io.save]
claim never uses Stdout except [cli.read, cli.report, io.save_or_print]

// The picture is only written after asking if that's the outline.
claim before io.save_or_print(out, _) {
  any cli.read<Options>(_, _, _, _, _) returned given {
    if out is some(path) {
      io.is_same_file(given.outline.path(), path) returned false
    } else {
      Terminal.is_terminal(:output) returned true
        or (io.is_same_file(given.outline.path(), standard_output()) called
          and io.is_same_file never returned true)
    }
  }
}

// Nothing is printed or saved for an outline that's refused.
claim before io.save_or_print(_, _) { outline.parse returned _ and Grid.of returned some(_) }

// The picture that's written is the one that was designed, with the outline that it was scored on.
claim before svg.write(sketch, picture) {
  any design(grid, _) returned designed {
    identical(sketch, grid.outline) and identical(picture, designed.1)
  }
}

claim before design(_, options) {
  any cli.read<Options>(_, _, _, _, _) returned given { identical(options, given) }
}

// A plate is only saved once the picture is written, and never over that or the outline.
claim before io.save(path, _) {
  any cli.read<Options>(_, _, _, _, _) returned given {
    io.is_same_file(given.outline.path(), path) returned false
  }
}

claim before io.save(path, _) {
  io.save_or_print returned _ and after io.save_or_print(out, _) returned _ {
    io.is_same_file(out else standard_output(), path) returned false
  }
}

// What's saved is the plate of the drawing and the outline that the picture was made from.
claim before io.save(_, contents) {
  any svg.write_plate(_, _) returned plate { contents == plate.page.bytes }
}

claim before svg.write_plate(sketch, picture) {
  every svg.write(shown_sketch, shown) returned _ {
    identical(sketch, shown_sketch) and identical(picture, shown)
  } and svg.write returned _
}

// Asking for a plate never changes the fit or the drawing.
pub proof fn plate_changes_no_design(grid: Grid, options: Options) {
  claim if design(grid, options) returns asked {
    design(grid, Options { ..options, plate: none }) returns plain and identical(asked, plain)
  }
}

fn main() -> u8 {
  options = cli.read<Options>("ferns") catch e { return cli.report(e) }
  check_picture_spares_outline(options) catch e { return io.report(2, "ferns: {e}") }
  grid = read_grid(options.outline.path()) catch e { return io.report(2, "ferns: {e}") }
  (found, picture) = design(grid, options) catch e { return io.report(2, "ferns: {e}") }
  page = svg.write(grid.outline, picture)
  io.save_or_print(options.out?.path(), add => add(page)) catch e {
    return io.report(1, "ferns: couldn't write the picture: {e}")
  }

  io.print_error(report.of_fit(found, picture))
  if options.plate is some(file) {
    plate = svg.write_plate(grid.outline, picture)
    {
      check_plate_spares_outline_and_picture(file.path(), options)
      io.save(file.path(), plate.page)
    } catch e {
      return io.report(1, "ferns: couldn't save the plate: {e}")
    }

    io.print_error(report.of_plate(plate))
  }

  0
}
