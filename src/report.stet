// Writes a plan out for the supply coordinator.
import unicode { format_table }
import ./card_changes { CardChange }
import ./draft { Action }
import ./hospital { Hospital, ProcedureId, TrayId }
import ./kit { InstrumentId, Line }
import ./plan { Plan }
import ./ordering { sort_descending }
import ./policy { Policy, YearlyCents }
import ./tally { Tally }

// The long sections are written on all cores, a wave of pieces at a time, so that little of the
// text is ever in memory.
const items_per_piece = 32
const pieces_per_wave = 32

pub data Report { hospital: read Hospital, policy: Policy, plan: read Plan }

pub fn Report.write<E>(self, add: fn([u8]) fails E) {
  add(section("SAVINGS", @savings()))
  add(section("\nACCEPTED CHANGES", @changes()))

  trays = @plan.revised.trays
  kept = List.filled_by(trays.size, id => TrayId(id)).filter(id => not trays[id].is_empty())
  add("\nPACKING LISTS\n")
  write_paragraphs(kept.size, (at, edit text) => @add_packing_list(kept[at], edit text), add)

  add(section("\nRETIRED TRAYS", @retired_trays()))
  add(section("\nWRAPPED SEPARATELY", @wrapped_instruments()))
  add("\nWHAT EACH PROCEDURE OPENS\n")
  write_paragraphs(@hospital.procedures.size, (id, edit text) => @add_pick_list(id, edit text), add)
  if @hospital.cards is none { return }

  add(section("\nON NO CARD TODAY", @trays_on_no_card()))
  changes = @card_changes()
  add("\nCARD CHANGES\n")
  write_paragraphs(changes.size, (at, edit text) => {
    (id, change) = changes[at]
    @add_card_change(id, change, edit text)
  }, add)
}

fn section(title: Str, body: Str) -> Text {
  "{title}\n\n{if body.is_empty() { "None.\n" } else { body }}"
}

// Each has a blank line before it.
fn write_paragraphs<E>(count: Size, paragraph: pure fn(Size, edit Text), add: fn([u8]) fails E) {
  if count == 0 { add("\nNone.\n") }
  var pieces = List.filled(min(count.ceil_div(items_per_piece), pieces_per_wave), Text(""))
  for first in 0..count by items_per_piece * pieces_per_wave {
    pieces.parallel_each((nth, edit text) => {
      text.clear()
      start = first + nth * items_per_piece
      for at in start..min(start + items_per_piece, count) {
        text.push('\n')
        paragraph(at, edit text)
      }
    })

    for piece in pieces { add(piece) }
  }
}

fn Report.savings(self) -> Text {
  today = @plan.today.totals(@hospital)
  revised = @plan.revised.totals(@hospital)
  (before, after) = (today.cost(@policy), revised.cost(@policy))
  rows: List<List<Text>> = [
    ["", "Today", "Revised", "Saved"],
    compared("Kinds of tray", today.trays_kept, revised.trays_kept),
    compared("Trays opened a year", today.trays_opened, revised.trays_opened),
    compared("Instruments cleaned a year", today.cleaned, revised.cleaned),
    compared("  surplus", today.surplus, revised.surplus),
    compared("  wrapped separately", today.wrapped, revised.wrapped),
    ["Yearly cost", money(before), money(after), money(before - after)],
  ]

  format_table(rows, [:left, :right, :right, :right])
    + "\nPrices: {@policy.clean} to clean an instrument, {@policy.wrap} to wrap one, "
    + "{@policy.open} to open a tray,\nand {@policy.upkeep} a year for each kind of tray. "
    + "Weight limit: {number(@policy.max_grams)} g.\n"
    + @basis()
}

fn Report.basis(self) -> Text {
  if @hospital.cards is none and @hospital.locked is none { return "" }
  source = if @hospital.cards is none { "an estimate" } else { "from the cards" }
  trays = number(@plan.locks.trays.count(is_locked => is_locked))
  procedures = number(@plan.locks.procedures.count(is_locked => is_locked))
  "Today is {source}. Locked trays: {trays}. Locked procedures: {procedures}.\n"
}

fn compared(label: Str, today: i128, revised: i128) -> List<Text> {
  [label, number(today), number(revised), number(today - revised)]
}

table kind_of(action: Action, is_one_sided: Bool) -> Str {
  :trim(_)     | _     => "Trims"
  :merge(_, _) | false => "Mergers"
  :merge(_, _) | true  => "Retirements"
  :retire(_)   | _     => "Retirements"
  :rechoose(_) | _     => "New choices of trays"
}

fn Report.changes(self) -> Text {
  var by_kind = Map<Text, (Int, YearlyCents)>()
  for step in @plan.steps {
    edit sum = by_kind.get_or_insert(kind_of(step.action, step.is_one_sided), (0, 0))
    sum = (sum.0 + 1, sum.1 + step.saving)
  }

  var rows: List<List<Text>> = [["", "Count", "Saved a year"]]
  for kind, (count, saving) in by_kind { rows.push([kind, number(count), money(saving)]) }

  if by_kind.is_empty() { "" } else { format_table(rows, [:left, :right, :right]) }
}

fn Report.add_packing_list(self, id: TrayId, edit text: Text) {
  tray = @plan.revised.trays[id]
  text.add("{@tray_name(id)}: {Int(tray.pieces).with_noun("instrument", "instruments")}, ")
  text.add("{number(@hospital.weight(tray))} g\n")
  if @plan.locks.trays[id] { text.add("  locked\n") }
  var lines = List<Line>()
  for source in @plan.sources[id] {
    if source != id { text.add("  merged with {@tray_name(source)}\n") }
    lines.extend(@hospital.trays[source].contents.lines)
  }

  lines.sort_by(line => line.instrument)
  var packed = List<Row>(), taken_off = List<Row>()
  for same in lines.chunks_by(line => line.instrument) {
    instrument = same[0].instrument
    today = same.sum(line => Int(line.quantity))
    row = Row { revised: tray.quantity_of(instrument), today, instrument }
    if row.revised > 0 { packed.push(row) } else { taken_off.push(row) }
  }

  @add_table("  Pack", packed + taken_off, edit text)
}

// An instrument's count in the plan, and today.
type Row { revised: i128, today: i128, instrument: InstrumentId }

fn Report.add_table(self, heading: Str, rows: [Row], edit text: Text) {
  require heading.size <= spaces.size

  var most_revised: i128 = 0, most_today: i128 = 0
  for row in rows {
    (most_revised, most_today) = (max(most_revised, row.revised), max(most_today, row.today))
  }

  first_width = max(heading.size, number(most_revised).size)
  second_width = 2 + max("Today".size, number(most_today).size)
  text.add("{heading.pad_start(first_width)}{"Today".pad_start(second_width)}  Instrument\n")
  for row in rows {
    add_aligned(edit text, row.revised, first_width)
    add_aligned(edit text, row.today, second_width)
    text.add("  {@instrument_name(row.instrument)}\n")
  }
}

const spaces = " ".repeat(64)  // The widest i128 takes 51.

fn add_aligned(edit text: Text, count: i128, width: Int) {
  if count >= 1000 { return text.add(number(count).pad_start(width)) }
  text.add(spaces[..width - 1 - Int(count >= 10) - Int(count >= 100)])
  text.add_int(Int(count))
}

fn Report.retired_trays(self) -> Text { @plan.retired.map(id => "{@tray_name(id)}\n").join("") }

fn Report.wrapped_instruments(self) -> Text {
  (today, revised) = (@yearly_packs(@plan.today), @yearly_packs(@plan.revised))
  var rows = List<Row>()
  for id, found in revised {
    packs = found else continue
    rows.push(Row { revised: packs, today: today[id] else 0, instrument: u32(id) })
  }

  var text = ""
  sort_descending(edit rows, row => row.revised)
  if not rows.is_empty() { @add_table("Packs a year", rows, edit text) }
  text
}

// By instrument, and none for one that no procedure has wrapped.
fn Report.yearly_packs(self, tally: Tally) -> List<i128?> {
  var packs = List<i128?>.filled(@hospital.instruments.size, none)
  for id, pick in tally.picks {
    per_year = Int(@hospital.procedures[id].per_year)
    for line in pick.wrapped {
      packs[line.instrument] = (packs[line.instrument] else 0) + per_year * line.quantity
    }
  }

  packs
}

fn Report.add_pick_list(self, id: Size, edit text: Text) {
  procedure = @hospital.procedures[id]
  (today, revised) = (@plan.today.picks[id], @plan.revised.picks[id])
  text.add("{procedure.name}: {Int(procedure.per_year).with_commas()} a year\n")
  if @plan.locks.procedures[id] { text.add("  locked\n") }
  for tray in revised.trays { text.add("  open       {@tray_name(tray)}\n") }
  for line in revised.wrapped {
    text.add("  wrapped    {line.quantity} x {@instrument_name(line.instrument)}\n")
  }

  for line in procedure.emergency.lines {
    text.add("  emergency  {line.quantity} x {@instrument_name(line.instrument)} (included)\n")
  }

  text.add("  surplus    {revised.surplus} a case\n  today      {today.surplus} surplus, from ")
  for at, tray in today.trays {
    text.add("{if at > 0 { " + " } else { "" }}{@tray_name(tray)}")
  }

  text.add(if today.trays.is_empty() { "no tray\n" } else { "\n" })
}

fn Report.trays_on_no_card(self) -> Text {
  var is_opened = List.filled(@hospital.trays.size, false), text = ""
  for pick in @plan.today.picks {
    for tray in pick.trays { is_opened[tray] = true }
  }

  for id, tray in @hospital.trays {
    if not is_opened[id] { text.add("{tray.name}\n") }
  }

  text
}

fn Report.card_changes(self) -> List<(ProcedureId, CardChange)> {
  var changes = List<(ProcedureId, CardChange)>()
  for id, procedure in @hospital.procedures {
    change = CardChange.between(procedure.needs, @plan.today.picks[id], @plan.revised.picks[id])
    if not change.is_empty() { changes.push((id, change)) }
  }

  changes
}

fn Report.add_card_change(self, id: ProcedureId, change: CardChange, edit text: Text) {
  text.add("{@hospital.procedures[id].name}\n")
  for tray in change.removed { text.add("  remove     {@tray_name(tray)}\n") }
  for tray in change.added { text.add("  add        {@tray_name(tray)}\n") }
  for packs in change.packs {
    name = @instrument_name(packs.instrument)
    text.add("  wrapped    {packs.revised} x {name} (was {packs.today})\n")
  }
}

fn Report.tray_name(self, id: TrayId) -> Str { @hospital.trays[id].name }
fn Report.instrument_name(self, id: InstrumentId) -> Str { @hospital.instruments[id].name }

fn number(count: i128) -> Text { count.text().with_commas() }

fn money(cents: YearlyCents) -> Text {
  require cents >= 0

  "{number(cents / 100)}.{Int(cents % 100).zero_pad(2)}"
}
