// trays FOLDER
//
// Reads a hospital's trays and procedures from CSV files, and prints a plan.
import cli
import io
import system
import ./folder { Misnamed, read_hospital }
import ./hospital { Hospital }
import ./plan { Plan }
import ./policy { Policy }
import ./report { Report }
import ./sheet { Mistake }
import ./weight_limit { Overweight }

// Proposes trims and mergers of surgical trays that lower the yearly cost.
data Options {
  // has instruments.csv, trays.csv, procedures.csv and needs.csv,
  // and may have cards.csv and locked.csv
  folder: cli.File,
  policy: Policy,
}

Options is cli.Cli { folder as "FOLDER" }

fn stop(exit_code: u8, message: Str) -> u8 {
  io.report(exit_code, "trays: {system.unquoted_line(message)}")
}

fn refuse_misnamed(misnamed: Misnamed) -> u8 {
  for name in misnamed.names {
    _ = stop(2, "{name}: only {name.lower_ascii()} is read, so rename this file or remove it")
  }

  2
}

fn refuse_overweight(hospital: Hospital, policy: Policy, overweight: Overweight) -> u8 {
  // A tray with one of these may weigh less on a scale.
  named = Set.of(hospital.instruments.filter_map(instrument => instrument.same_as))
  for id in overweight.trays {
    tray = hospital.trays[id]
    has_makes = tray.contents.lines.any(line => named.has(line.instrument))
    basis = if has_makes { ", going by the heaviest makes" } else { "" }
    _ = stop(1, "\"{tray.name}\" weighs {hospital.weight(tray.contents)} g{basis}")
  }

  limit = policy.max_grams
  if overweight.are_locked {
    stop(1, "each tray above is locked, by name or by a procedure's card, and is over {limit} g")
  } else {
    stop(1, "no way was found to get under {limit} g at a saving; split each tray above")
  }
}

pub fn main() -> u8 {
  options = cli.read<Options>("trays") catch error { return cli.report(error) }
  hospital = read_hospital(options.folder.path()) catch failure {
    return match failure {
      io.Error(error) => stop(2, "{error}")
      Mistake(mistake) => stop(2, "{mistake.sheet.file_name()}: {mistake.message}")
      Misnamed(misnamed) => refuse_misnamed(misnamed)
    }
  }

  policy = options.policy
  plan = Plan.of(hospital, policy) catch overweight {
    return refuse_overweight(hospital, policy, overweight)
  }

  io.with_stdout(add => Report { hospital, policy, plan }.write(add)) catch error {
    return stop(3, "the plan is incomplete: {error}")
  }

  0
}
