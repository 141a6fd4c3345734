// Works out what bringing one view's changes into another would do, and alters neither.
import ./fields { Triple, field_size, fields_per_line }
import ./layer { Layer }
import ./packed { Position }
import ./units { Line, differ, group_size, line_size, lines_where, place_of }
import ./view { View }

// Three views of one Base. `changed` lists the lines in which the source differs from `earlier`, in
// order, and no other line is read.
pub data Merge { target: View, source: View, earlier: View, changed: [Int] }

// The offsets of the fields that clash, in order.
pub simd fn Merge.clashes(self) -> List<Int> {
  var offsets = List<Int>()
  for number in @changed {
    (group, page, position) = place_of(number)
    triple = @triple(group, page, position)
    for field in 0..fields_per_line {
      if triple.clashes(field) { offsets.push(number * line_size + field * field_size) }
    }
  }

  offsets
}

// The merged lines that differ from the target's.
pub simd fn Merge.new_lines(self, source_wins: Bool) -> Layer {
  var lines = Layer.new(@target.base.bytes.size)
  for group in 0..lines.groups.size {
    listed = @target.base.listed_lines(@changed, group) else continue
    altered = lines_where(listed, (page, position) => {
      triple = @triple(group, page, position)
      differ(triple.merged(source_wins), triple.target)
    })

    lines.put_lines(group, altered, (page, position) => {
      @triple(group, page, position).merged(source_wins)
    })
  }

  lines
}

inline fn Merge.triple(self, group: Size, page: Position, position: Position) -> Triple {
  Triple {
    target: @target.whole_line(group, page, position),
    source: @source.whole_line(group, page, position),
    earlier: @earlier.whole_line(group, page, position),
  }
}
