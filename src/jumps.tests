// Builds samples for a list that has a jump for each kind of constant, in the order of `Kind.all`.
import ./layouts { Kind }
import ./samples { Constant, Line, Sample, Source, Use }

pub fn jump(kind: Kind, source: Source) -> Line {
  :code(Use { wish: Int(kind), registers: [0; 3], constant: Constant { kind, source } })
}

pub fn padding(size: Size) -> Line { :words(List.filled(size, u16(0xeeee))) }

pub fn sample_of(take lines: List<Line>) -> Sample {
  Sample { name: "s", weight: 1, lines, expected_output: none }
}
