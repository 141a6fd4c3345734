// Picks some of a view's lines, and puts them in the copy that an apply keeps.
import ./base { Base, Version }
import ./layer { Layer }
import ./packed { Packed, Position, positions_where }
import ./units { differ, group_size, pages_per_group }
import ./view { View }

// The lines with these numbers, which are in order, as a view sees them.
pub simd fn pick(view: View, numbers: [Int]) -> Layer {
  var picked = Layer.new(view.base.bytes.size)
  for index in 0..picked.groups.size {
    listed = view.base.listed_lines(numbers, index) else continue
    picked.put_lines(index, listed, (page, position) => view.whole_line(index, page, position))
  }

  picked
}

// Puts the picked lines in a layer that lies over a version of the base. Their pages are left
// loose, with just the lines that differ from that version, even if they were full.
pub simd fn record(edit kept: Layer, picked: Layer, base: Base, version: Version) {
  for index, pages in picked.groups {
    if pages.pages() == 0 { continue }
    for page in 0..pages_per_group {
      if picked.held(index, page) != 0 {
        record_page(edit kept, picked, base, version, index, page)
      }
    }
  }
}

inline fn record_page(
  edit kept: Layer,
  picked: Layer,
  base: Base,
  version: Version,
  group: Size,
  page: Position,
) {
  require group * group_size < base.bytes.size

  pages = picked.groups[group]
  var lines = kept.take_page(group, page)
  lines.put_all(picked.held(group, page), position => pages.held_line(page, position))

  // A comparison takes each line of a page that isn't full to differ from the original.
  changed = positions_where(lines.bitmap, position => {
    differ(lines.item(position), base.whole_line(version, group, page, position))
  })

  kept.put_page(group, page, Packed.of(changed, position => lines.item(position)))
}
