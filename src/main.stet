// trays FOLDER
//
// Reads a hospital's trays and procedures from four CSV files, and prints a plan.
import cli
import io
import system
import ./input { Sheet, Sheets }

// Proposes trims and mergers of surgical trays that lower the yearly cost.
data Options {
  folder: cli.File,  // has instruments.csv, trays.csv, procedures.csv and needs.csv
}

Options is cli.Cli { folder as "FOLDER" }

fn read_sheet(folder: Path, sheet: Sheet) -> Text { io.read_text("{folder}/{sheet.file_name()}") }

fn read_sheets(folder: Path) -> Sheets {
  Sheets {
    instruments: read_sheet(folder, :instruments),
    trays: read_sheet(folder, :trays),
    procedures: read_sheet(folder, :procedures),
    needs: read_sheet(folder, :needs),
  }
}

fn stop(exit_code: u8, message: Str) -> u8 {
  io.report(exit_code, "trays: {system.unquoted_line(message)}")
}

fn main() -> u8 {
  options = cli.read<Options>("trays") catch error { return cli.report(error) }
  sheets = read_sheets(options.folder.path()) catch error { return stop(2, "{error}") }
  hospital = input.read_hospital(sheets) catch mistake {
    return stop(2, "{mistake.sheet.file_name()}: {mistake.message}")
  }

  Console.print("{hospital.trays.size} trays, {hospital.procedures.size} procedures")
  0
}
