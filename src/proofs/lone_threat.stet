// Why a line has nothing after its penalty if it's just a threat and filler, and ends with that
// word.
part of commands

proof fn penalty_is_only_last(typed: [Str], threat: Threat) {
  require typed.filter(word => not filler.has(word))
    == ["threat", threat.target.name, threat.condition.name, threat.penalty.name]
  require typed.last() == threat.penalty.name
  claim typed.find(threat.penalty.name) == typed.size - 1

  earlier = typed[..typed.size - 1]
  prove typed == earlier + [threat.penalty.name]
  filter_join(earlier, [threat.penalty.name], word => not filler.has(word))
  prove earlier.filter(word => not filler.has(word))
    == ["threat", threat.target.name, threat.condition.name]
  prove not earlier.has(threat.penalty.name)
}
