// What `rank` prints.
part of report

const ancestors_per_row = 3

fn nearest_shared(herd: Pedigree, sire: Size, dam: Size) -> Text {
  shared = ancestry.nearest_first(ancestry.shared(herd, sire, dam))
  if shared.is_empty() { return "none on record" }
  names = shared.first_items(ancestors_per_row).map(found => label_at(herd, found.ancestor))
  others = shared.size - names.size
  if others == 0 { names.join(", ") } else { "{names.join(", ")} and {others} more" }
}

fn ranked_group(herd: Pedigree, dam: Size, matches: [Match], evidence: Evidence) -> Text {
  columns: List<Column> = [
    ("#", :right),
    ("Sire", :left),
    ("Inbreeding", :right),
    ("Verdict", :left),
    ("Ancestry", :right),
    ("Shared ancestors", :left),
  ]
  var rows = List<List<Text>>()
  for at, judged in matches.filter(each => each.evidence == evidence) {
    rows.push([
      if evidence is :unknown_parent { "-" } else { "{at + 1}" },
      label_at(herd, judged.sire),
      figure(judged),
      verdict_text(judged.verdict),
      known_ancestors(herd, judged.sire),
      nearest_shared(herd, judged.sire, dam),
    ])
  }

  tables.section(warning(evidence, :heading), columns, rows)
}

pub fn ranked(herd: Pedigree, dam: Size, matches: [Match]) -> Text {
  if matches.is_empty() { return "No male is available for {label_at(herd, dam)}.\n" }
  var text = "Sires for {label_at(herd, dam)}, by how inbred the cria would be.\n"
  text.add("Her ancestry: {known_ancestors(herd, dam)} known, back to her great-grandparents.\n")
  if places_filled(herd, dam) < full_record {
    text.add("That's too thin to call any male unrelated to her.\n")
  }

  for evidence in Evidence.all { text.add(ranked_group(herd, dam, matches, evidence)) }
  text
}
