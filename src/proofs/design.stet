// The terms and lemmas that only the proofs in design.stet use.
part of design

spec fn is_index_of(positions: Map<Name, Size>, names: [Name]) -> Bool {
  (every i, each_name in names { positions.get(each_name) == i })
    and every each_name, i in positions { i < names.size and names[i] == each_name }
}

spec fn joins(group: Group, positions: Map<Name, Size>, pair: Pair) -> Bool {
  (any member in group { positions.get(member) == pair.first })
    and any member in group { positions.get(member) == pair.second }
}
