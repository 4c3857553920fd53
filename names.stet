// Turns the names that a caller gives into rows and picks, and refuses those that are unknown.

part of picker

fn Picker.find_row(self, name: Str) -> Size? {
  claim every at, row in @rows { (result == at) == (row.name == name) }
  claim if result is some(at) { at < @rows.size }

  @rows.find_where(row => row.name == name)
}

// Also returns the position of the first listing that has the pick, so that a caller who wants
// them all needn't read the earlier ones again.
fn Picker.find_pick(self, choice: Choice) -> (Pick, Size) fails NotFound {
  claim succeeds == @knows(choice)
  claim if fails error { @is_right_refusal(error, choice) }
  claim if succeeds {
    (pick, first) = result
    pick == @as_pick(choice) and @listings.find_where(listing => pick.is_in(listing)) == first
  }

  pick = Pick { row: @find_row(choice.row) else fail :row(choice.row), value: choice.value }
  first = @listings.find_where(listing => pick.is_in(listing)) else fail :value(choice)
  (pick, first)
}

// The claims are written in terms of these definitions, which are never compiled.

spec fn Picker.has_value(self, row: Size, value: Str) -> Bool {
  any listing in @listings { listing.values[row] == value }
}

spec fn Picker.knows(self, choice: Choice) -> Bool {
  @find_row(choice.row) is some(at) and @has_value(at, choice.value)
}

// This only means something for a choice that the Picker knows.
spec fn Picker.as_pick(self, choice: Choice) -> Pick {
  Pick { row: @find_row(choice.row) else 0, value: choice.value }
}

spec fn Picker.is_right_refusal(self, error: NotFound, choice: Choice) -> Bool {
  error == if @find_row(choice.row) is none { :row(choice.row) } else { :value(choice) }
}

// No row is named twice, and one combination has all of the choices, if there are any.
spec fn Picker.exist_together(self, choices: [Choice]) -> Bool {
  choices.size == 0
    or (choices.all_distinct(choice => choice.row) and any listing in @listings {
      every choice in choices {
        @find_row(choice.row) is some(at) and listing.values[at] == choice.value
      }
    })
}

// The choices are these picks by name, in the same order.
spec fn Picker.are_named(self, picks: [Pick], choices: [Choice]) -> Bool {
  choices.size == picks.size and every age, pick in picks {
    @find_row(choices[age].row) == pick.row and choices[age].value == pick.value
  }
}

// The names of the locked rows among the first `count`.
spec fn Picker.locked_names(self, count: Int) -> [Text] {
  range_list(0, count).filter(row => @locked.has(row)).map(row => @rows[row].name)
}
