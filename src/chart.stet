// Draws a run in text, 80 columns wide: the true water against the sensor, and under those, on the
// same time axis, what acted on it.
import ./pool { Pump }
import ./scenario { Range, Scenario }
import ./schedule
import ./simulation { Snapshot }
import ./verdict
import ./water { Level, Reading }

const label_width = 9
const max_columns = 70
const max_row_steps = 14
const columns_per_tick = 12
const bars: List<Text> = [" ", "▁", "▂", "▃", "▄", "▅", "▆", "▇", "█"]

pub fn draw(plan: Scenario, snapshots: [Snapshot]) -> Text {
  chlorine = plot(columns_of(snapshots, reading => reading.chlorine), plan.limits.chlorine)
  ph = plot(columns_of(snapshots, reading => reading.ph), plan.limits.ph)
  """
    Free chlorine, mg/L      ░ zones   █ zones past a limit   • sensor   ┄ limit
    {chlorine}
    pH
    {ph}
    {strips(plan, snapshots)}{time_axis(plan, snapshots)}
    """
}

// A multiple of five, so that the ticks are a whole number of hours apart.
fn column_minutes(snapshots: [Snapshot]) -> Int { snapshots.size.ceil_div(max_columns).round_up(5) }

fn line(label: Str, cells: Str) -> Text {
  whole = "{label.pad_start(label_width - 1)} │{cells}"
  "{whole.trim_end()}\n"
}

// The lowest and highest level in any zone during a column's minutes, and the sensor halfway.
data Column { low: Level, high: Level, shown: Level }

fn columns_of(snapshots: [Snapshot], level_of: fn(Reading) -> Level) -> List<Column> {
  snapshots.chunks(column_minutes(snapshots)).map(part => {
    levels = part.flat_map(snapshot => snapshot.zones.map(level_of))
    (some(low), some(high)) = (levels.min(), levels.max()) else panic("every pool has a zone")
    Column { low, high, shown: level_of(part[part.size / 2].shown) }
  })
}

// Row n of a plot stands for the levels that are nearest to n steps.
data Scale { step: Level }

// The finest scale of 0.01, 0.02, 0.05, 0.1 and so on that fits this span in.
fn Scale.new(span: Level) -> Scale {
  var decade: Level = 0.01
  loop {
    for factor in [1, 2, 5] {
      if span <= decade * factor * max_row_steps { return Scale { step: decade * factor } }
    }

    decade = decade * 10
  }
}

fn Scale.row_of(self, value: Level) -> Int {
  (value.units + @step.units / 2).floor_div(@step.units)
}

fn extent(columns: [Column], limit: Range) -> (Level, Level) {
  var low: Level = limit.min, high: Level = limit.max
  for column in columns {
    low = min(low, min(column.low, column.shown))
    high = max(high, max(column.high, column.shown))
  }

  (low, high)
}

fn plot(columns: [Column], limit: Range) -> Text {
  (low, high) = extent(columns, limit)
  scale = Scale(high - low)
  var text = ""
  for row in reverse scale.row_of(low)..=scale.row_of(high) {
    cells = columns.map(column => cell(column, row, scale, limit)).join("")
    text.add(line(water.to_float(scale.step * row).to_fixed(2), cells))
  }

  text
}

fn cell(column: Column, row: Int, scale: Scale, limit: Range) -> Str {
  (min_row, max_row) = (scale.row_of(limit.min), scale.row_of(limit.max))
  if row == scale.row_of(column.shown) { return "•" }
  if scale.row_of(column.low) <= row <= scale.row_of(column.high) {
    is_too_low = column.low < limit.min and row <= min_row
    is_too_high = column.high > limit.max and row >= max_row
    return if is_too_low or is_too_high { "█" } else { "░" }
  }

  if row == min_row or row == max_row { "┄" } else { " " }
}

fn strips(plan: Scenario, snapshots: [Snapshot]) -> Text {
  lines = [
    pump_strip("Chlorine", snapshots, :chlorine),
    pump_strip("Acid", snapshots, :acid),
    mark_strip("Both due", "+", snapshots, snapshot => snapshot.action.held is not none),
    mark_strip("No flow", "x", snapshots, snapshot => not plan.is_circulating(snapshot.minute)),
    bar_strip("Visitors", snapshots, snapshot => F64(plan.visitor_count(snapshot.minute))),
    bar_strip("Sun", snapshots, snapshot => plan.sun_loss_per_hour(snapshot.minute)),
    mark_strip("Open", "━", snapshots, snapshot => plan.is_open_at_moment(snapshot.minute)),
    mark_strip("Failing", "!", snapshots, snapshot => {
      plan.is_open_at_moment(snapshot.minute) and not verdict.is_pool_within(snapshot, plan.limits)
    }),
  ]

  lines.join("")
}

fn pump_strip(label: Str, snapshots: [Snapshot], pump: Pump) -> Text {
  bar_strip(label, snapshots, snapshot => if snapshot.action.running == pump { 1.0 } else { 0.0 })
}

// Each bar is a column's mean, as a share of the run's peak. It rounds up, so nothing vanishes.
fn bar_strip(label: Str, snapshots: [Snapshot], amount_of: fn(Snapshot) -> F64) -> Text {
  amounts = snapshots.map(amount_of)
  peak = amounts.max() else panic("a run lasts a day or more")
  if peak == 0.0 { return line(label, "") }
  tallest = bars.size - 1
  cells = amounts.chunks(column_minutes(snapshots)).map(part => {
    share = part.sum() / F64(part.size) / peak
    bars[(share * F64(tallest)).ceil().to_int_clamped(0, tallest)]
  })

  line(label, cells.join(""))
}

fn mark_strip(
  label: Str,
  mark: Str,
  snapshots: [Snapshot],
  is_marked: fn(Snapshot) -> Bool,
) -> Text {
  var cells = ""
  for part in snapshots.chunks(column_minutes(snapshots)) {
    cells.add(if part.any(is_marked) { mark } else { " " })
  }

  line(label, cells)
}

fn time_axis(plan: Scenario, snapshots: [Snapshot]) -> Text {
  minutes = column_minutes(snapshots)
  var ticks = "", times = "", days = ""
  for part in snapshots.chunks(minutes * columns_per_tick) {
    ticks.add("┬" + "─".repeat(part.size.ceil_div(minutes) - 1))
    times.add("{schedule.clock_time(part[0].minute)}".pad_end(columns_per_tick))
    days.add("day {schedule.day_number(part[0].minute)}".pad_end(columns_per_tick))
  }

  margin = " ".repeat(label_width)
  axis = "{margin}└{ticks}\n{margin} {times.trim_end()}\n"
  if plan.days == 1 { axis } else { "{axis}{margin} {days.trim_end()}\n" }
}
