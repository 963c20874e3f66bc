// Writes a plan out for the supply coordinator.
import unicode { format_table }
import ./draft { Action }
import ./hospital { Hospital, TrayId }
import ./kit { InstrumentId, Line }
import ./plan { Plan }
import ./policy { Policy, YearlyCents }
import ./tally { Tally }

pub data Report { hospital: read Hospital, policy: Policy, plan: read Plan }

pub fn Report.text(self) -> Text {
  [
    section("SAVINGS", @savings()),
    section("ACCEPTED CHANGES", @changes()),
    section("PACKING LISTS", @packing_lists()),
    section("RETIRED TRAYS", @retired_trays()),
    section("WRAPPED SEPARATELY", @wrapped_instruments()),
    section("WHAT EACH PROCEDURE OPENS", @pick_lists()),
  ].join("\n")
}

fn section(title: Str, body: Str) -> Text {
  "{title}\n\n{if body.is_empty() { "None.\n" } else { body }}"
}

fn Report.savings(self) -> Text {
  today = @plan.today.totals(@hospital)
  revised = @plan.revised.totals(@hospital)
  (before, after) = (today.cost(@policy), revised.cost(@policy))
  rows: List<List<Text>> = [
    ["", "Today", "Revised", "Saved"],
    compared("Kinds of tray", today.trays_kept, revised.trays_kept),
    compared("Trays opened a year", today.trays_opened, revised.trays_opened),
    compared("Instruments cleaned a year", today.cleaned, revised.cleaned),
    compared("  surplus", today.surplus, revised.surplus),
    compared("  wrapped separately", today.wrapped, revised.wrapped),
    ["Yearly cost", money(before), money(after), money(before - after)],
  ]

  format_table(rows, [:left, :right, :right, :right])
    + "\nPrices: {@policy.clean} to clean an instrument, {@policy.wrap} to wrap one, "
    + "{@policy.open} to open a tray,\nand {@policy.upkeep} a year for each kind of tray. "
    + "Weight limit: {number(@policy.max_grams)} g.\n"
}

fn compared(label: Str, today: i128, revised: i128) -> List<Text> {
  [label, number(today), number(revised), number(today - revised)]
}

table kind_of(action: Action) -> Str {
  :trim(_)     => "Trims"
  :merge(_, _) => "Mergers"
  :retire(_)   => "Retirements"
  :rechoose(_) => "New choices of trays"
}

fn Report.changes(self) -> Text {
  var by_kind = Map<Text, List<YearlyCents>>()
  for step in @plan.steps {
    by_kind.get_or_insert(kind_of(step.action), []).push(step.saving)
  }

  var rows: List<List<Text>> = [["", "Count", "Saved a year"]]
  for kind, savings in by_kind {
    rows.push([kind, number(savings.size), money(savings.sum())])
  }

  if by_kind.is_empty() { "" } else { format_table(rows, [:left, :right, :right]) }
}

fn Report.packing_lists(self) -> Text {
  var lists = List<Text>()
  for id, tray in @plan.revised.trays {
    if not tray.is_empty() { lists.push(@packing_list(id)) }
  }

  lists.join("\n")
}

fn Report.packing_list(self, id: TrayId) -> Text {
  tray = @plan.revised.trays[id]
  var text = "{@tray_name(id)}: {Int(tray.pieces).with_noun("instrument", "instruments")}, "
    + "{number(@hospital.weight(tray))} g\n"
  var today = Map<InstrumentId, Int>()
  for source in @plan.sources[id] {
    if source != id { text.add("  merged with {@tray_name(source)}\n") }
    for line in @hospital.trays[source].contents.lines {
      today.get_or_insert(line.instrument, 0) += line.quantity
    }
  }

  var rows: List<List<Text>> = [["  Pack", "Today", "Instrument"]]
  for instrument in today.keys().sorted_by(each => (tray.quantity_of(each) == 0, each)) {
    quantity = tray.quantity_of(instrument)
    rows.push([number(quantity), number(today[instrument]), @instrument_name(instrument)])
  }

  text + format_table(rows, [:right, :right])
}

fn Report.retired_trays(self) -> Text {
  var text = ""
  for id, tray in @plan.revised.trays {
    if not tray.is_empty() { continue }
    for source in @plan.sources[id] { text.add("{@tray_name(source)}\n") }
  }

  text
}

fn Report.wrapped_instruments(self) -> Text {
  (today, revised) = (@yearly_packs(@plan.today), @yearly_packs(@plan.revised))
  var rows: List<List<Text>> = [["Packs a year", "Today", "Instrument"]]
  for instrument in revised.keys().sorted_by(each => (-revised[each], each)) {
    packs_today = today.get(instrument) else 0
    rows.push([number(revised[instrument]), number(packs_today), @instrument_name(instrument)])
  }

  if revised.is_empty() { "" } else { format_table(rows, [:right, :right]) }
}

fn Report.yearly_packs(self, tally: Tally) -> Map<InstrumentId, i128> {
  var packs = Map<InstrumentId, i128>()
  for id, pick in tally.picks {
    for Line { instrument, quantity: count } in pick.wrapped {
      packs.get_or_insert(instrument, 0) += i128(@hospital.procedures[id].per_year) * count
    }
  }

  packs
}

fn Report.pick_lists(self) -> Text {
  List.filled_by(@hospital.procedures.size, id => @pick_list(id)).join("\n")
}

fn Report.pick_list(self, id: Int) -> Text {
  procedure = @hospital.procedures[id]
  (today, revised) = (@plan.today.picks[id], @plan.revised.picks[id])
  var text = "{procedure.name}: {number(procedure.per_year)} a year\n"
  for tray in revised.trays { text.add("  open       {@tray_name(tray)}\n") }
  for line in revised.wrapped {
    text.add("  wrapped    {line.quantity} x {@instrument_name(line.instrument)}\n")
  }

  for line in procedure.emergency.lines {
    text.add("  emergency  {line.quantity} x {@instrument_name(line.instrument)} (included)\n")
  }

  text.add("  surplus    {revised.surplus} a case\n")
  todays_trays = today.trays.map(tray => Text(@tray_name(tray))).join(" + ")
  source = if todays_trays.is_empty() { "no tray" } else { todays_trays }
  text + "  today      {today.surplus} surplus, from {source}\n"
}

fn Report.tray_name(self, id: TrayId) -> Str { @hospital.trays[id].name }
fn Report.instrument_name(self, id: InstrumentId) -> Str { @hospital.instruments[id].name }

fn number(count: i128) -> Text { count.text().with_commas() }

fn money(cents: YearlyCents) -> Text {
  require cents >= 0

  "{number(cents / 100)}.{Int(cents % 100).zero_pad(2)}"
}
