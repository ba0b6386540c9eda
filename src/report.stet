// Words the results for the committee.
import time { Date, days_between }
import unicode { Align }
import ./advice { Advice, Outlook }
import ./areas { Area }
import ./columns { Table }
import ./feeding { Herd, Terms }
import ./frame { Frame }
import ./lengths
import ./moves { Plan, Shortage, Spell }
import ./picture
import ./survey { Fit }
import ./sweep { Findings }

// `areas`, `findings` and the advice's outlooks are in the same order. `start` is the area that
// the herd is in, if that's known.
pub data Report {
  today: Date,
  terms: Terms,
  areas: List<Area>,
  findings: List<Findings>,
  frame: Frame,
  start: Size?,
  advice: Advice,
  plan: Plan?,
  fit: Fit,
}

pub fn Report.text(self) -> Text {
  title = "Grazing days from {@today} for {herd_words(@terms.herd)}\n"
  maps = picture.draw(@frame, @findings, @fit.calibration.line.heaviest)
  var text = "{title}\n{maps}\n"
  @comparison().add_to(edit text)
  proposal = if @plan is some(plan) { @plan_text(plan) } else { @suggestion() }
  text.add("\n{@stay_or_leave()}{proposal}\n{@explanation()}")
  text
}

fn herd_words(herd: Herd) -> Text {
  var words = List<Text>()
  if herd.cattle > 0 { words.push("{herd.cattle.with_commas()} cattle") }
  if herd.sheep > 0 { words.push("{herd.sheep.with_commas()} sheep") }
  if herd.goats > 0 { words.push(herd.goats.with_noun("goat", "goats")) }
  words.join(", ")
}

table Column | title: Str | align: Align {
  mark       | ""         | :left
  name       | "Area"     | :left
  size       | "Cells"    | :right
  clear      | "Clear"    | :right
  hidden     | "Hidden"   | :right
  age        | "Age"      | :right
  weight     | "kg/ha"    | :right
  days       | "Days"     | :right
  clear_days | "Seen"     | :right
  access     | "Open"     | :left
}

// Each heading is a column's title and how it's aligned. `entry` takes a row and a column.
fn table_of(headings: [(Str, Align)], rows: Size, entry: fn(Size, Size) -> Text) -> Table {
  var cells = Table.new(headings.map(((_, align)) => align))
  for (title, _) in headings { cells.add(title) }
  for row in 0..rows {
    for column in 0..headings.size { cells.add(entry(row, column)) }
  }

  cells
}

fn Report.comparison(self) -> Table {
  headings = Column.all.map(column => (column.title, column.align))
  table_of(headings, @areas.size, (area, at) => @entry(area, Column.all[at]))
}

fn Report.entry(self, area: Size, column: Column) -> Text {
  findings = @findings[area]
  outlook = @advice.outlooks[area]
  match column {
    :mark => "{picture.mark(area)}"
    :name => @areas[area].name
    :size => @areas[area].cells.size.with_commas()
    :clear => findings.tally.clear.with_commas()
    :hidden => findings.tally.hidden.with_commas()
    :age => findings.oldest.map(date => "{days_between(date, @today)}") else "-"
    :weight => outlook.estimate?.kg_per_hectare.with_commas() else "-"
    :days => outlook.estimate?.days.with_commas() else "unknown"
    :clear_days => outlook.estimate?.clear_days.with_commas() else "-"
    :access => @access(outlook)
  }
}

fn Report.access(self, outlook: Outlook) -> Text {
  days = outlook.open_days else return "yes"
  if days == 0 { return "reserved" }
  "to {@date_in(days - 1)}"
}

fn Report.date_in(self, days: Size) -> Date {
  @today.plus_days(days) else panic("that's no later than a reserve's first day, or a plan's last")
}

// A plan may move the herd from an area that could be suggested, to save its grass for later.
fn Report.stay_or_leave(self) -> Text {
  start = @start else return ""
  first_area = if @plan is some(plan) { plan.schedule[0] } else { @advice.suggestion?.area }
  verdict = if first_area == start { "can stay in" } else { "has to leave" }
  "The herd {verdict} {columns.printable(@areas[start].name)}.\n"
}

fn Report.suggestion(self) -> Text {
  suggestion = @advice.suggestion
    else return "No suggestion: each area is reserved, unknown or short of a day's grass.\n"
  name = columns.printable(@areas[suggestion.area].name)
  ending = match @advice.outlooks[suggestion.area].open_days {
    none => ""
    some(days) if days == suggestion.days => ", until its reserve begins"
    some(days) => ". Its reserve begins on {@date_in(days)}"
  }

  "Suggested: {name}, for about {suggestion.days.with_noun("day", "days")}{ending}.\n"
}

table PlanColumn | title: Str | align: Align {
  from           | "From"     | :left
  to             | "To"       | :left
  days           | "Days"     | :right
  left           | "Left"     | :right
  name           | "Area"     | :left
}

fn Report.plan_text(self, plan: Plan) -> Text {
  headings = PlanColumn.all.map(column => (column.title, column.align))
  cells = table_of(headings, plan.spells.size, (row, at) => {
    @plan_entry(plan.spells[row], PlanColumn.all[at])
  })

  var text = "Plan to {@date_in(plan.schedule.size - 1)}\n"
  cells.add_to(edit text)
  text.add(
    "The herd is fed for {plan.fed_days} of {plan.schedule.size.with_noun("day", "days")}.\n"
  )
  if plan.hidden_days > 0 {
    text.add("The plan counts on hidden ground for {plan.hidden_days.with_noun("day", "days")}.\n")
  }

  if plan.shortage is some(shortage) { text.add(shortage_text(shortage)) }
  text
}

fn shortage_text(shortage: Shortage) -> Text {
  share = shortage.fed_share.map(percent => "About {percent}%") else "Not even 1%"
  var text = "{share} of the herd could be fed throughout.\n"
  if shortage.unknown_areas > 0 {
    unknown = shortage.unknown_areas.with_noun("unknown area", "unknown areas")
    text.add("The plan leaves out {unknown}.\n")
  }

  text
}

fn Report.plan_entry(self, spell: Spell, column: PlanColumn) -> Text {
  match column {
    :from => "{@date_in(spell.from)}"
    :to => "{@date_in(spell.to - 1)}"
    :days => "{spell.to - spell.from}"
    :left => spell.stay?.left.with_commas() else "-"
    :name => if spell.stay is some(stay) { @areas[stay.area].name } else { "(short)" }
  }
}

fn Report.explanation(self) -> Text {
  cell_metres = (lengths.in_metres(@terms.cell_size) * 1000.0).round() / 1000.0
  daily_kg = F64(@terms.herd.daily_grams()) / 1000.0
  samples = @fit.calibration.sample_count
  var text = """
    Days takes hidden ground to be like the rest. Seen counts clear ground alone.
    An area that's under {@terms.min_clear}% clear is unknown. A cell is {cell_metres} m across.
    Age is how many days old an area's oldest reading is.
    The herd eats {daily_kg} kg a day, and takes {@terms.eaten}% of the grass.
    Greenness fits {samples} grass measurements to about {@fit.calibration.mean_miss} kg/ha.

    """
  if @fit.calibration.suspect is some(sample) {
    text.add("Check line {sample.line_number} of grass.csv, as it's far from the fit.\n")
  }

  if @fit.too_old.words() is some(words) { text.add("{words}.\n") }
  for each in @fit.left_out {
    text.add("Line {each.line_number} of grass.csv is left out, as {each.why.reason}.\n")
  }

  text
}
