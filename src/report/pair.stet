// What `pair` prints.
part of report

fn relation(generations_back: Int, sex: Sex) -> Text {
  parent = if sex is :male { "sire" } else { "dam" }
  match generations_back {
    0 => if sex is :male { "himself" } else { "herself" }
    1 => parent
    2 => "grand{parent}"
    3 => "great-grand{parent}"
    else => "{generations_back} generations back"
  }
}

fn shared_table(herd: Pedigree, sire: Size, dam: Size) -> Text {
  shared = ancestry.nearest_first(ancestry.shared(herd, sire, dam))
  if shared.is_empty() { return "No shared ancestor is on record.\n" }
  var rows = List<List<Text>>()
  for found in shared {
    record = herd.animals[found.ancestor].record
    rows.push([
      label(record),
      relation(found.behind_dam, record.sex),
      relation(found.behind_sire, record.sex),
    ])
  }

  tables.format([("Shared ancestor", :left), ("To her", :left), ("To him", :left)], rows)
}

pub fn pair(herd: Pedigree, dam: Size, judged: Match) -> Text {
  claim result.contains(warning(judged.evidence, :sentence))

  sire = judged.sire
  var text = "A cria of {label_at(herd, dam)} by {label_at(herd, sire)}\n"
  if not herd.animals[sire].record.is_available { text.add("He's listed as not available.\n") }
  text.add("Inbreeding: {figure(judged)}\nVerdict: {verdict_text(judged.verdict)}\n")
  text.add("Ancestry: hers {known_ancestors(herd, dam)}, his {known_ancestors(herd, sire)}\n")
  spec warning_at = text.size
  text.add("{warning(judged.evidence, :sentence)}\n{shared_table(herd, sire, dam)}")
  prove appears_at(text.bytes, warning(judged.evidence, :sentence).bytes, warning_at)
  text
}
