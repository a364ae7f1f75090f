// What `plan` prints.
part of report

fn planned_matches(herd: Pedigree, plan: Plan, evidence: Evidence) -> Text {
  columns: List<Column> = [
    ("Female", :left),
    ("Sire", :left),
    ("Inbreeding", :right),
    ("Verdict", :left),
    ("Her ancestry", :right),
    ("His ancestry", :right),
    ("", :left),  // whether she's booked
  ]
  var rows = List<List<Text>>()
  for female, dam in plan.dams {
    if plan.match_for(female) is some(judged) and judged.evidence == evidence {
      rows.push([
        label_at(herd, dam),
        label_at(herd, judged.sire),
        figure(judged),
        verdict_text(judged.verdict),
        known_ancestors(herd, dam),
        known_ancestors(herd, judged.sire),
        if plan.is_booked(female) { "booked" } else { "" },
      ])
    }
  }

  tables.section(warning(evidence, :heading), columns, rows)
}

fn left_without(herd: Pedigree, plan: Plan) -> Text {
  var rows = List<List<Text>>()
  for female, dam in plan.dams {
    if plan.match_for(female) is none {
      has_none = plan.choices.allowed[female].is_empty()
      rows.push([
        label_at(herd, dam),
        if has_none { "no male is allowed" } else { "her allowed males are full" },
      ])
    }
  }

  tables.section("Left without a sire.", [("Female", :left), ("Why", :left)], rows)
}

fn shares(herd: Pedigree, plan: Plan, sires: [Size]) -> Text {
  var rows = List<List<Text>>()
  for sire in sires {
    share = plan.choices.share(plan.picks, sire)
    rows.push([label_at(herd, sire), "{share}", "{plan.choices.limits[sire]}"])
  }

  tables.section(
    "Each male's share.",
    [("Sire", :left), ("Females", :right), ("Limit", :right)],
    rows,
  )
}

fn not_used(herd: Pedigree, sires: [Size]) -> Text {
  if sires.is_empty() { return "" }
  "\nNot used, for an unknown parent: {sires.map(sire => label_at(herd, sire)).join(", ")}\n"
}

pub fn planned(herd: Pedigree, plan: Plan) -> Text {
  var with_sire = 0
  for female in 0..plan.dams.size {
    if plan.match_for(female) is not none { with_sire += 1 }
  }

  males = season.males(herd)
  "Season plan. Females with a sire: {with_sire} of {plan.dams.size}.\n"
    + planned_matches(herd, plan, :full)
    + planned_matches(herd, plan, :thin)
    + left_without(herd, plan)
    + shares(herd, plan, males.usable)
    + not_used(herd, males.unusable)
}
