// The words that a breeder reads. Those that the commands share are here, and each command's own
// report is a part.
part report/check, report/compare, report/pair, report/plan, report/rank

import printf
import ./ancestry { full_record, places_filled }
import ./comparison { Outcome, Row }
import ./kinship
import ./old_module { Record, Sex }
import ./pedigree { Pedigree }
import ./ranking { Evidence, Match, Verdict }
import ./season { Plan }
import ./tables { Column }

// Records may come from other farms, so their text mustn't be able to steer the terminal.
pub fn safe(text: Str) -> Text { printf.replace_control_chars(text) }

pub fn label(record: Record) -> Text {
  safe(if record.name.is_empty() { record.id } else { "{record.name} ({record.id})" })
}

pub fn label_at(herd: Pedigree, at: Size) -> Text { label(herd.animals[at].record) }

pub table verdict_text(verdict: Verdict) -> Str {
  :unrelated   => "unrelated on record"
  :cannot_tell => "CAN'T TELL"
  :related     => "related"
  :close       => "CLOSE"
  :very_close  => "VERY CLOSE"
}

// Where a warning goes.
type Form =
  | heading   // above a table of `rank` or `plan`
  | sentence  // below the figure in `pair`
  | aside     // at the end of a row of `compare`

table warning(evidence: Evidence, form: Form) -> Str {
  :full           | :heading  => "Well recorded: three full generations are known on both sides."
  :full           | _         => ""
  :thin           | :heading  => "Thin ancestry, his or hers: the true figure may be higher."
  :thin           | :sentence => "That's thin, so the true figure may be higher.\n"
  :thin           | :aside    => " (thin ancestry: may be higher)"
  :unknown_parent | :heading  => "Unknown parent: not ranked, as any of these may be her close relative."
  :unknown_parent | :sentence => "He has an unknown parent, and may be her close relative.\n"
  :unknown_parent | :aside    => " (unknown parent: may be her close relative)"
}

claim every form: Form { warning(:thin, form).contains("may be higher") }

claim every form: Form {
  warning(:unknown_parent, form).contains("may be her close relative")
}

// Only a match that's judged unrelated shows as 0.00%. Rounding down keeps "at least" true.
pub fn figure(judged: Match) -> Text {
  // A doubtful match never gets a bare figure.
  claim if judged.evidence is not :full {
    result == "unknown" or result == "above 0%" or result.starts_with("at least ")
  }

  if judged.verdict is :cannot_tell { return "unknown" }
  hundredths = judged.inbreeding.mul_div(10_000, kinship.one, :floor) else panic("it's at most 1")
  if hundredths == 0 and judged.verdict is not :unrelated {
    return if judged.evidence is :full { "under 0.01%" } else { "above 0%" }
  }

  percent = "{hundredths / 100}.{(hundredths % 100).zero_pad(2)}%"
  if judged.evidence is :full { percent } else { "at least {percent}" }
}

fn known_ancestors(herd: Pedigree, animal: Size) -> Text {
  "{places_filled(herd, animal)} of {full_record}"
}
