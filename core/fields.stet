// Brings one side's changes into the other's copy of a line, a field at a time.
import ./units { Line, line_size }

pub const field_size = 8
pub const fields_per_line = line_size / field_size

// One line as each side has it, and as it was earlier. The source's changes go into the target.
// Past the table's end all three are zero, so a short last field needs no special case.
pub data Triple { target: Line, source: Line, earlier: Line }

pub spec fn agree_on(a: Line, b: Line, field: Int) -> Bool {
  every i in 0..64 { i / 8 != field or a[i] == b[i] }
}

pub spec fn Triple.is_clash(self, field: Int) -> Bool {
  not agree_on(@source, @earlier, field)
    and not agree_on(@target, @earlier, field)
    and not agree_on(@source, @target, field)
}

pub spec fn Triple.takes_source(self, field: Int, source_wins: Bool) -> Bool {
  not agree_on(@source, @earlier, field) and (source_wins or agree_on(@target, @earlier, field))
}

pub spec fn Triple.merged_line(self, source_wins: Bool) -> Line {
  opaque

  claim every i in 0..64 {
    result[i] == if @takes_source(i / 8, source_wins) { @source[i] } else { @target[i] }
  }

  var line = @target
  for i in 0..64 {
    line[i] = if @takes_source(i / 8, source_wins) { @source[i] } else { @target[i] }
  }

  line
}

// Whether both sides have changed a field, and not to the same bytes.
pub inline fn Triple.clashes(self, field: Size) -> Bool {
  require field < fields_per_line
  claim result == @is_clash(field)

  not is_same(@source, @earlier, field)
    and not is_same(@target, @earlier, field)
    and not is_same(@source, @target, field)
}

// The target with each field that only the source changed, and with those that clash if it wins.
pub inline fn Triple.merged(self, source_wins: Bool) -> Line {
  claim never panics
  claim result == @merged_line(source_wins)

  var line = copy @target
  for field in 0..fields_per_line {
    invariant every i in 0..64 {
      line[i]
        == if i / 8 < field and @takes_source(i / 8, source_wins) { @source[i] } else { @target[i] }
    }

    if not is_same(@source, @earlier, field)
        and (source_wins or is_same(@target, @earlier, field)) {
      at = field * field_size
      line[at..at + field_size].copy_from(@source[at..at + field_size])
    }
  }

  line
}

inline fn is_same(a: Line, b: Line, field: Size) -> Bool {
  require field < fields_per_line
  claim result == agree_on(a, b, field)

  a.load_le64(field * field_size) == b.load_le64(field * field_size)
}
