// Small things that several screens share: a badge, a warning, some labels and a table's columns.
import extra/data_table { Column, Query }
import widgets/toasts
import ../../share/blend { Blend }
import ../../share/plan { Stage }
import ../../share/threshold { Outcome }

pub view StageBadge(stage: Stage) {
  <span class="badge" class.success={stage is :open} class.warning={stage is :preparing}>
    {stage.label}
  </span>
}

// For something that's told just once, so it stays until it's dismissed.
pub fn warn(text: Str) { toasts.show(text, kind: :warning, duration: 0s) }

pub fn outcome_label(outcome: Outcome) -> Text {
  match outcome {
    :threshold(weakest) => blend.label(weakest)
    :not_found => "None found"
    :unfinished => "Didn't finish"
  }
}

// As in "Session 2: Bore blend (1 Mar 2027)". Within a sentence, pass `noun` in lower case.
pub fn session_label(number: Int, title: Str, date: Str, noun: Str = "Session") -> Text {
  "{noun} {number}: {title} ({date})"
}

// A panel is read all at once, and printed, so its table has just one page, of the largest size.
pub const whole_panel = Query { page_size: 0xffff_ffff }

// A table's columns for a ladder's rounds. Each one's field is its position on the ladder.
pub fn round_columns(ladder: [Blend]) -> List<Column> {
  List.filled_by(ladder.size, round => {
    data_table.column("{round}", "{round + 1} · {blend.label(ladder[round])}", has_data: false)
  })
}

// Returns none for a field that isn't one of `round_columns`.
pub fn round_in(field: Str) -> Int? { field.to_int() }
