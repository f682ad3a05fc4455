// fixhold: follows a quality circle's countermeasures through its weekly defect tallies.
import cli
import csv
import io
import json
import system
import ./agenda
import ./book { Book, cancels_none_with_results, keeps_overlaps, only_chooses }
import ./command { Command, DefectCount }
import ./measure { Baseline, Plan, keeps_baselines }
import ./name { Name }
import ./refusal { Refusal }
import ./report
import ./sheet
import ./station { Count, Tally, keeps_tallies, only_adds_tallies, station_named, tally_at }
import ./storage
import ./week { Week }

// Whatever the command, the book that it saves has every baseline of the book that it loaded.
claim before storage.save(now) {
  last storage.load returned was and keeps_baselines(was.measures, now.measures)
}

claim before storage.save(now) {
  last storage.load returned was and cancels_none_with_results(was, now)
}

claim before storage.save(now) {
  last storage.load returned was and agenda.adopts_fairly(was, now)
}

claim never uses files except [files.read, io.lock, io.save_new, storage.save]

fn typed_tally(defaults: Map<Name, Count>, units: Count, counts: [DefectCount]) -> Tally {
  claim if succeeds {
    result.units == units
      and every typed in counts { result.defects.get(typed.defect) == typed.count }
  }

  claim if succeeds {
    every defect: Name {
      (any typed in counts { typed.defect == defect })
        or result.defects.get(defect) == defaults.get(defect)
    }
  }

  var defects = Map<Name, Count>()
  for at, typed in counts {
    invariant every defect, _ in defects {
      any seen in counts[..at] { seen.defect == defect }
    }

    if defects.has(typed.defect) { fail Refusal.counted_twice(typed.defect) }
    defects[typed.defect] = typed.count
  }

  for defect, count in defaults {
    if not defects.has(defect) { defects[defect] = count }
  }

  Tally { units, defects }
}

fn start_measure(plan: Plan, baseline_weeks: Count, this_week: Week, is_preview: Bool) -> Text {
  if is_preview {
    var draft = storage.load()
    draft.start(plan, baseline_weeks, this_week)
    return report.of_start(draft, plan.name, is_preview)
  }

  saved = storage.update((edit book) => book.start(plan, baseline_weeks, this_week))
  report.of_start(saved, plan.name, is_preview)
}

// Returns what to print.
fn run(command: Command, this_week: Week) -> Text {
  // A command keeps every tally that it doesn't name.
  claim before storage.save(now) {
    last storage.load returned was and match command {
      :tally(week, station, _, _, _) | :erase(week, station) =>
        keeps_tallies(was.stations, now.stations, [(station, week)])
      :enter(_, _) =>
        last sheet.enter returned rows and keeps_tallies(was.stations, now.stations, rows.keys())
      else => keeps_tallies(was.stations, now.stations, [])
    }
  }

  // Even one that it names is only replaced on purpose.
  claim before storage.save(now) {
    command.may_replace_tallies()
      or (last storage.load returned was and only_adds_tallies(was.stations, now.stations))
  }

  // What was typed is saved as it was typed, and isn't added to what was there.
  claim before storage.save(now) {
    if command is :tally(week, station, units, counts, _) {
      tally_at(now.stations, station, week) is some(saved)
        and saved.units == units
        and every typed in counts { saved.defects.get(typed.defect) == typed.count }
    }
  }

  // A defect that wasn't typed keeps its count for that week, or stays not counted.
  claim before storage.save(now) {
    if command is :tally(week, station, _, counts, _) {
      last storage.load returned was and every defect: Name {
        if tally_at(was.stations, station, week) is some(earlier) {
          (any typed in counts { typed.defect == defect })
            or tally_at(now.stations, station, week)?.defects.get(defect)
              == earlier.defects.get(defect)
        }
      }
    }
  }

  // A measure is held to the units and weeks that the circle asked for.
  claim before storage.save(now) {
    if command is :start(started, station, defect, name, options) {
      now.measures.last()?.plan == Plan {
        name,
        station,
        defect,
        started,
        required_units: options.units,
        required_weeks: options.weeks,
      }
    }
  }

  // Its baseline is frozen from the tallies in the book, over the weeks that were asked for.
  claim before storage.save(now) {
    if command is :start(_, station, _, _, options) {
      last storage.load returned was
        and now.measures.last() is some(added)
        and station_named(was.stations, station) is some(own)
        and identical(
          added.baseline,
          Baseline.freeze(added.plan, own, was.stations, options.baseline_weeks),
        )
    }
  }

  // Overlaps go by a measure's last week, so that's saved as it was typed.
  claim before storage.save(now) {
    if command is :stop(week, name, _) {
      any measure in now.measures {
        measure.plan.name == name and measure.status == :stopped(week)
      }
    }
  }

  // Only --correct lets a stop part its measure from one that has had results.
  claim before storage.save(now) {
    if command is :stop(_, name, options) and not options.correct {
      last storage.load returned was and keeps_overlaps(was, now, name)
    }
  }

  // A measure is watched until the circle stops or cancels that very one.
  claim before storage.save(now) {
    last storage.load returned was and every at, measure in was.measures {
      now.measures.get(at) is some(kept)
        and (kept.status == measure.status
          or kept.status is :standard
          or (command is :stop(_, name, _) | :unstop(name) | :cancel(name)
            and name == measure.plan.name))
    }
  }

  // Only exclude and include change which stations are left out, and they change nothing else.
  claim before storage.save(now) {
    last storage.load returned was and match command {
      :exclude(name, station) => only_chooses(was, now, name, station, true)
      :include(name, station) => only_chooses(was, now, name, station, false)
      else => every at, measure in was.measures {
        now.measures.get(at) is some(kept) and kept.left_out == measure.left_out
      }
    }
  }

  // A change is saved in one piece, before it's said to be done.
  claim storage.save.calls.size <= 1
  claim if succeeds and command is not :init(_, _) | :sheet | :agenda | :show(_) {
    command.is_preview() or storage.save returned _
  }

  // A preview never changes the book.
  claim if command.is_preview() { storage.save never called and io.save_new never called }

  match command {
    :init(stations, options) => {
      storage.create(Book(stations, options.defect))
      "Began a book for the line {Name.join(stations, " > ")}.\n"
    }
    :station(name, options) => {
      storage.update((edit book) => book.add_station(name, options.before))
      "Added the station {name}.\n"
    }
    :defect(name) => {
      storage.update((edit book) => book.add_defect(name))
      "Added the defect {name}.\n"
    }
    :tally(week, station, units, counts, options) => {
      storage.update((edit book) => {
        tally = typed_tally(book.default_counts(station, week, options.correct), units, counts)
        book.record(station, week, tally, this_week, options.correct)
      })

      "Entered {week} at {station}.\n"
    }
    :erase(week, station) => {
      storage.update((edit book) => book.erase(station, week))
      "Erased {week} at {station}.\n"
    }
    :enter(file, options) => {
      text = io.read_text(file.path())
      var rows = 0
      storage.update((edit book) => {
        rows = sheet.enter(edit book, text, this_week, options.correct).size
      })

      "Entered {rows.with_noun("tally", "tallies")}.\n"
    }
    :sheet => sheet.of_book(storage.load())
    :start(started, station, defect, name, options) => {
      (required_units, required_weeks) = (options.units, options.weeks)
      plan = Plan { name, station, defect, started, required_units, required_weeks }
      start_measure(plan, options.baseline_weeks, this_week, options.preview)
    }
    :agenda => report.of_agenda(storage.load())
    :show(name) => report.of_measure(storage.load(), name)
    :adopt(name) => {
      saved = storage.update((edit book) => agenda.adopt(edit book, name))
      report.of_adoption(saved, name)
    }
    :stop(week, name, options) => {
      var parted = List<Name>()
      storage.update((edit book) => { parted = book.stop(name, week, this_week, options.correct) })
      var output = "Stopped {name} after {week}.\n"
      if not parted.is_empty() {
        output += "It no longer overlaps {Name.join(parted, " + ")}.\n"
      }

      output
    }
    :unstop(name) => {
      storage.update((edit book) => book.undo_stop(name))
      "Put {name} back on trial, as if it had never stopped.\n"
    }
    :cancel(name) => {
      storage.update((edit book) => book.cancel(name))
      "Canceled {name}.\n"
    }
    :exclude(name, station) => {
      storage.update((edit book) => book.exclude(name, station))
      "Left {station} out of the comparison for {name}.\n"
    }
    :include(name, station) => {
      storage.update((edit book) => book.include(name, station))
      "Put {station} back in the comparison for {name}.\n"
    }
  }
}

fn report_error(exit_code: u8, message: Str) -> u8 {
  io.report(exit_code, "fixhold: {system.unquoted_line(message)}")
}

fn main() -> u8 {
  command = cli.read<Command>("fixhold", reject_repeats: true) catch e { return cli.report(e) }
  output = run(command, Week.latest_begun(Clock.now())) catch e {
    return match e {
      Refusal(refusal) => report_error(1, refusal.message())
      sheet.BadLine(bad) => report_error(1, "line {bad.line}: {bad.refusal.message()}")
      csv.ParseError(cause) => report_error(1, "{cause}")
      io.Error(cause) => report_error(3, "{cause}")
      storage.HasHardLink(_) =>
        report_error(3, "circle.json has a hard link, so it can't be changed. Use a symbolic link")
      json.Error(cause) => report_error(3, "circle.json is damaged: {cause}")
    }
  }

  io.with_stdout(add => add(output)) catch e { return report_error(3, "output was lost: {e}") }
  0
}
