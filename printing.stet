// How a tally prints.
part of tallies

Tally is Shown {
  fn text(self) -> Text {
    listed = @entries().map(((category, count)) => "{count} {printed_name(category)}").join(", ")
    recorded: Text = if @total() == 0 { "nothing" } else { listed }
    match @allowance {
      :up_to(0) => recorded
      :up_to(missed) => "{recorded}, and up to {missed} more"
      :no_limit => "{recorded}, and perhaps more"
    }
  }
}
