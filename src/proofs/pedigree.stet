// Why no loop passes the check: each step up a line of descent is to an earlier place in the
// pedigree.
part of pedigree

spec fn place_of(herd: Pedigree, record: Record) -> Int {
  herd.animals.find_where(animal => animal.record.id == record.id) else -1
}

proof fn ancestors_come_first(herd: Pedigree, records: [Record], line: [Record]) {
  require herd.is_of(records), line.size >= 2, is_line_of_descent(line, records)
  claim place_of(herd, line[line.size - 1]) < place_of(herd, line[0])

  if line.size > 2 { ancestors_come_first(herd, records, line[1..]) }
}
