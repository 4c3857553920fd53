// A slow model that shares none of the package's code. Where the package ranks combinations, the
// model tries every set of picks that could be given up.

import picker {
  Alternative, Change, Choice, Combination, Label, Option, Outcome, Row, RowView, Selected, View,
}

pub data Model {
  rows: List<Row>,
  combinations: List<Combination>,
  picks: List<Choice> = [],
  locks: List<Text> = [],
}

pub fn Model.having(self, choices: [Choice]) -> List<Combination> {
  @combinations.filter(combination => choices.all(choice => {
    @rows.map(row => row.name).find(choice.row) is some(at)
      and combination.values[at] == choice.value
  }))
}

fn Model.can_get(self, choices: [Choice]) -> Bool {
  @having(choices).any(combination => combination.is_available)
}

pub fn Model.exists(self, choices: [Choice]) -> Bool { not @having(choices).is_empty() }

pub fn Model.locked(self) -> List<Choice> { @picks.filter(pick => @locks.has(pick.row)) }

fn Model.locked_beside(self, clicked: Choice) -> List<Choice> {
  @locked().filter(pick => pick.row != clicked.row)
}

pub fn Model.choices_of(self, values: [Text]) -> List<Choice> {
  List.filled_by(values.size, at => Choice { row: @rows[at].name, value: values[at] })
}

pub fn Model.by_row(self, choices: [Choice]) -> List<Choice> {
  @rows.flat_map(row => choices.filter(choice => choice.row == row.name))
}

pub fn Model.label(self, clicked: Choice) -> Label {
  wanted = @picks.filter(pick => pick.row != clicked.row) + [clicked]
  if @can_get(wanted) { return :compatible }
  if @exists(wanted) { return :sold_out }
  needed = @locked_beside(clicked) + [clicked]
  if @can_get(needed) { :conflict } else if @exists(needed) { :sold_out } else { :blocked }
}

// Returns every set of picks that could be kept, from the best to the worst.
fn ways_to_keep(picks: [Choice]) -> List<List<Choice>> {
  // Bit n says that the nth oldest pick is given up, so counting upward gives up older ones first.
  ways = List.filled_by(1 << picks.size, given_up => {
    var kept = List<Choice>()
    for age, pick in picks {
      if ((given_up >> age) & 1) == 0 { kept.push(pick) }
    }

    kept
  })

  ways.sorted_by(kept => -kept.size)
}

pub fn Model.most_kept(self, picks: [Choice], needed: [Choice]) -> List<Choice> {
  ways_to_keep(picks).first_where(kept => {
    if @can_get(needed) { @can_get(kept + needed) } else { @exists(kept + needed) }
  }) else panic("what's needed doesn't exist")
}

pub fn Model.after(self, clicked: Choice) -> Model {
  others = @picks.filter(pick => pick.row != clicked.row)
  if @exists(others + [clicked]) { return Model { ..self, picks: others + [clicked] } }
  if @label(clicked) == :blocked { return self }
  locked = @locked_beside(clicked)
  kept = locked + @most_kept(others.filter(pick => not locked.has(pick)), locked + [clicked])
  Model { ..self, picks: others.filter(pick => kept.has(pick)) + [clicked] }
}

pub fn Model.blocked_by(self, clicked: Choice) -> List<Choice> {
  if @label(clicked) != :blocked { return [] }
  locked = @locked_beside(clicked)
  kept = @most_kept(locked, [clicked])
  @by_row(locked.filter(pick => not kept.has(pick)))
}

pub fn Model.selected(self, row: Row) -> Selected {
  if @picks.first_where(pick => pick.row == row.name) is some(pick) { return :picked(pick.value) }
  possible = row.values.filter(value => {
    wanted = @picks + [Choice { row: row.name, value }]
    if @can_get(@picks) { @can_get(wanted) } else { @exists(wanted) }
  })

  if possible is [only] { :automatic(only) } else { :empty }
}

pub fn Model.outcome(self) -> Outcome {
  shown = @rows.filter_map(row => Choice { row: row.name, value: try @selected(row).value() })
  if shown.size < @rows.size {
    return if @can_get(@picks) { :undecided } else { :sold_out(none) }
  }

  [found] = @having(shown) else return :sold_out(none)
  if found.is_available { :available(found.item) } else { :sold_out(found.item) }
}

fn Model.option(self, clicked: Choice) -> Option {
  next = @after(clicked)
  changes = @rows
    .map(row => Change { row: row.name, before: @selected(row), after: next.selected(row) })
    .filter(change => change.row != clicked.row and change.before != change.after)
  Option {
    value: clicked.value,
    label: @label(clicked),
    changes,
    outcome: next.outcome(),
    blocked_by: @blocked_by(clicked),
  }
}

pub fn Model.choices_in(self, row: Row) -> List<Choice> {
  row.values.map(value => Choice { row: row.name, value }).filter(choice => @exists([choice]))
}

pub fn Model.view(self) -> View {
  rows = @rows.map(row => RowView {
    name: row.name,
    selected: @selected(row),
    options: @choices_in(row).map(choice => @option(choice)),
    is_locked: @locks.has(row.name),
  })

  View { rows, outcome: @outcome() }
}

pub fn Model.rules_out(self, clicked: Choice) -> List<Choice> {
  next = @after(clicked)
  @rows
    .flat_map(row => @choices_in(row))
    .filter(choice => @label(choice) == :compatible and next.label(choice) != :compatible)
}

pub fn Model.gives_up(self, clicked: Choice) -> List<Choice> {
  next = @after(clicked)
  @by_row(@picks.filter(pick => pick.row != clicked.row and not next.picks.has(pick)))
}

pub fn Model.alternatives(self) -> List<Alternative> {
  var found = List<Alternative>()
  for kept in ways_to_keep(@picks) {
    gives_up = @by_row(@picks.filter(pick => not kept.has(pick)))
    if gives_up.any(pick => @locks.has(pick.row)) { continue }
    for combination in @having(kept) {
      if combination.is_available and not found.any(other => other.values == combination.values) {
        found.push(Alternative { item: combination.item, values: combination.values, gives_up })
      }
    }
  }

  found
}
