// Words what goes to standard error: a mistake in the formula, and the warnings.
import big { Integer }
import printf
import ./parser { SyntaxError }
import ./response
import ./search { Buildable }
import ./units

// Repeats the formula, with a pointer under the mistake.
pub fn syntax_error(written: Str, error: SyntaxError) -> Text {
  indent = " ".repeat(written[..error.offset].char_count())
  "ladder: {error.message}\n  {printf.replace_control_chars(written)}\n  {indent}^"
}

pub fn no_load() -> Text {
  "ladder: this formula has no resistance, so there's no load for --load to rate."
}

pub fn long_search(buildable: Buildable, total: Integer) -> Text {
  // A filter that has more than one ladder needs both ends.
  advice = if buildable is :lossless(_) { " --ends high or low gives one quickly." } else { "" }
  "ladder: ranking {total} ladders may take very long and use gigabytes of memory.{advice}"
}

pub fn straying_response() -> Text {
  limit = units.percentage(response.widest_gap)
  "ladder: at some frequencies this suggestion is over {limit} from your formula. "
    + "Check its response before you build it."
}
