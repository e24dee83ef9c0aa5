// strips MAP RIDERS
//
// Reads the two files, plans every rider's commute, and only then writes the strips.
import cli
import io
import system
import ./commute { is_commute }
import ./day { Day }
import ./harm { keep_off }
import ./html_strips
import ./layout { Format, PanelLength, Width }
import ./map_file
import ./riders { Rider }
import ./riders_file
import ./statements { Mistake }
import ./strip { Strip }
import ./text_strips

// Turns commutes into handlebar strips of cycle junction numbers, with detours and the ride home.
data Options {
  map: cli.File,                   // the junctions, links and crossings
  riders: cli.File,                // each rider's home, work and stops
  rider: List<Text>,               // only this rider's strips
  closed: List<Text>,              // plan for a day when this crossing or group is closed
  html: cli.File?,                 // save a page to print, in place of showing text
  width: Width = 36,               // a strip's width in millimeters
  panel_length: PanelLength = 80,  // the millimeters between folds
}

Options is cli.Cli {
  map as "MAP",
  riders as "RIDERS",
  rider as "--rider NAME",
  closed as "--closed NAME",
  html as "--html FILE",
  width as "--width MM",
  panel_length as "--panel-length MM"
}

table Trouble | exit_code: u8 {
  bad_input   | 1
  bad_command | 2
  lost_output | 3
}

data Failure { trouble: Trouble, message: Text }

fn read_file(path: Path) -> Text {
  io.read_text(path) catch e {
    fail Failure { trouble: :bad_command, message: e.unquoted() }
  }
}

fn mistake_in(path: Path, mistake: Mistake) -> Failure {
  Failure { trouble: :bad_input, message: "{path}:{mistake.line}: {mistake.message}" }
}

fn refuse_to_overwrite(page: Path, inputs: [Path]) {
  for input in inputs {
    is_input = io.is_same_file(page, input) catch e {
      fail Failure { trouble: :bad_command, message: e.unquoted() }
    }

    if is_input {
      fail Failure { trouble: :bad_command, message: "--html would overwrite {input}" }
    }
  }
}

// No names means everyone.
fn choose(everyone: [Rider], names: [Text]) -> List<Rider> {
  claim if succeeds and names.is_empty() { result == everyone }
  claim if succeeds {
    every rider in result { everyone.has(rider) }
  }

  for name in names {
    if not everyone.any(rider => rider.is_named(name)) {
      fail Failure { trouble: :bad_command, message: "there's no rider named {name}" }
    }
  }

  everyone.filter(rider => names.is_empty() or names.any(name => rider.is_named(name)))
}

// The strips are those of each rider's commute in turn, and no others.
spec fn are_commutes(day: Day, chosen: [Rider], strips: [Strip]) -> Bool {
  any each: List<List<Strip>> {
    each.size == chosen.size
      and strips == each.flat_map(own => own)
      and every i, rider in chosen { is_commute(day, rider, each[i]) }
  }
}

// The strips were planned on the map that was read, with the closures that were asked for, and for
// the chosen riders of those that were read.
spec fn were_planned(options: Options, strips: [Strip]) -> Bool {
  any map_file.read(_) returned network {
    any riders_file.read(_, _) returned everyone {
      any choose(among, names) returned chosen {
        among == everyone
          and names == options.rider
          and any Day.new(_, closed) returned day {
            day.everyday.value == network
              and closed == options.closed
              and are_commutes(day, chosen, strips)
              and keep_off(day, strips)
          }
      }
    }
  }
}

fn plan_all(day: Day, chosen: [Rider]) -> List<Strip> {
  claim if succeeds { are_commutes(day, chosen, result) }
  claim if succeeds { keep_off(day, result) }

  var commutes = List<List<Strip>>()
  for done, rider in chosen {
    invariant commutes.size == done
      and every i in 0..done { is_commute(day, chosen[i], commutes[i]) }
    invariant every own in commutes { keep_off(day, own) }

    planned = commute.plan(day, rider) catch e {
      fail Failure { trouble: :bad_input, message: e.message }
    }

    for warning in planned.warnings { io.print_error("strips: warning: {warning}") }
    commutes.push(planned.strips)
  }

  commutes.flatten()
}

fn run(options: Options) {
  claim before text_strips.draw(strips, _) { were_planned(options, strips) }
  claim before html_strips.draw(strips, _) { were_planned(options, strips) }
  claim if succeeds { io.save_or_print returned _ }

  map_path = options.map.path()
  riders_path = options.riders.path()
  page_path = options.html?.path()
  if page_path is some(page) { refuse_to_overwrite(page, [map_path, riders_path]) }

  network = map_file.read(read_file(map_path)) catch Mistake(e) { fail mistake_in(map_path, e) }
  everyone = riders_file.read(read_file(riders_path), network) catch Mistake(e) {
    fail mistake_in(riders_path, e)
  }

  if everyone.is_empty() {
    fail Failure { trouble: :bad_input, message: "{riders_path}: there are no riders" }
  }

  day = Day.new(network, options.closed) catch e {
    fail Failure {
      trouble: :bad_command,
      message: "the map has no crossing or group named {e.name}",
    }
  }

  strips = plan_all(day, choose(everyone, options.rider))
  format = Format { width: options.width, panel_length: options.panel_length }
  write(strips, format, page_path) catch e {
    fail Failure { trouble: :lost_output, message: "couldn't write the strips: {e.unquoted()}" }
  }
}

fn write(strips: [Strip], format: Format, page_path: Path?) {
  output = if page_path is none {
    text_strips.draw(strips, format)
  } else {
    html_strips.draw(strips, format)
  }

  io.save_or_print(page_path, add => add(output))
}

fn main() -> u8 {
  options = cli.read<Options>("strips") catch e { return cli.report(e) }
  run(options) catch failure {
    return io.report(failure.trouble.exit_code, "strips: {system.unquoted_line(failure.message)}")
  }

  0
}
