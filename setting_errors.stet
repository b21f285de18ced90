// Why an audit or a recheck was refused, and the words for it.

import ./report

pub type SettingError =
  | epsilon
  | delta
  | limits
  | confidence
  | sizes
  | confirming_runs
  // This holds the position of the first of `values` that the limits don't allow.
  | bad_value(Int)
  // This holds the position of one of `datasets`, and that of the record in it.
  | bad_record(Int, Int)
  // The dataset at this position has no record to replace.
  | empty_dataset(Int)
  | nothing_to_replace
  // This holds the fewest that would do.
  | too_few_search_runs(Int)
  // This holds the bytes that the audit might need, and the lists that those depend on.
  | too_much_memory(i128, FilledLists)
  // No function could fail the audit. This holds the fewest that would do, and the detection limit
  // of those that were asked for.
  | too_few_confirming_runs(Int, F64)
  // No function could fail the audit, even with 10^12 confirming runs.
  | too_large_to_test

pub SettingError is Shown {
  fn text(self) -> Text {
    match self {
      :epsilon => "epsilon has to be finite, and at least 0"
      :delta => "delta has to be at least 0, and less than 1"
      :limits => "the limits have to be finite, in order, and whole if the records are"
      :confidence => "confidence has to be more than 0, and less than 1"
      :sizes => "sizes needs at least one size, and each has to be at least 1"
      :confirming_runs => "confirming_runs has to be at least 1"
      :bad_value(at) => "values[{at}] isn't a record that the limits allow"
      :bad_record(source, at) => "datasets[{source}][{at}] isn't a record that the limits allow"
      :empty_dataset(source) => "datasets[{source}] is empty, so it has no record to replace"
      :nothing_to_replace => "a record can't be replaced, since the limits allow only one value"
      :too_few_search_runs(fewest) => "search_runs has to be at least {fewest} for these datasets"
      :too_much_memory(bytes, filled) => {
        "these {filled.names()} and search_runs might need {bytes} bytes, which is more than "
          + "memory_limit"
      }
      :too_few_confirming_runs(fewest, limit) => {
        "confirming_runs has to be at least {fewest.with_commas()} for this claim, since the runs "
          + "that were asked for can't show an epsilon above {report.rounded_down(limit)}"
      }
      :too_large_to_test => "the claim is too large to test, so no function could fail this audit"
    }
  }
}

// Which of the options' lists aren't empty.
pub data FilledLists { sizes: Bool, values: Bool, datasets: Bool }

fn FilledLists.names(self) -> Text {
  [(@sizes, "sizes"), (@values, "values"), (@datasets, "datasets")]
    .filter(((is_filled, _)) => is_filled)
    .map(((_, name)) => name)
    .join(", ")
}
