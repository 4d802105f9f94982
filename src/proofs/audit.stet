// How a layout's guides stand for its signs.
part of audit

// Each place on the map has a guide that says just what `signs` do, unless none of them names it.
spec fn indexes(guides: Map<Text, Guide>, network: Network, signs: [Sign]) -> Bool {
  has_right_goals(guides, network) and every key: Text, position: Position {
    if network.goal_of(key) is not none and network.approach_at(position) is some(approach) {
      posted(guides, key, approach) == with_lines(none, driving.lines_for(signs, position, key))
    }
  }
}

spec fn has_right_goals(guides: Map<Text, Guide>, network: Network) -> Bool {
  every key: Text {
    if guides.get(key) is some(guide) { network.goal_of(key) == guide.goal }
  }
}

spec fn posted(guides: Map<Text, Guide>, key: Text, approach: Size) -> Posted? {
  (try guides.get(key)).posted.get(approach)
}

spec fn with_lines(earlier: Posted?, lines: [Line]) -> Posted? {
  if lines.size == 0 { return earlier }
  if lines.size > 1 or earlier is not none { return :twice }
  :once(Pointer { arrow: lines[0].arrow, miles: lines[0].miles })
}

spec fn adds_lines(
  before: Map<Text, Guide>,
  after: Map<Text, Guide>,
  network: Network,
  position: Position,
  lines: [Line],
) -> Bool {
  (not has_right_goals(before, network) or has_right_goals(after, network))
    and every key: Text, approach: Size {
      posted(after, key, approach)
        == if network.goal_of(key) is not none and network.approach_at(position) == approach {
          with_lines(posted(before, key, approach), driving.naming(lines, key))
        } else {
          posted(before, key, approach)
        }
    }
}

proof fn index_grows(
  before: Map<Text, Guide>,
  after: Map<Text, Guide>,
  network: Network,
  map: RoadMap,
  signs: [Sign],
  sign: Sign,
) {
  require indexes(before, network, signs),
    adds_lines(before, after, network, sign.position, sign.lines)
  require network.numbers(map)
  claim indexes(after, network, signs + [sign])
}
