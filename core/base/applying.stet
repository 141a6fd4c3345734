// Makes the next version. It first plans which of each group's lines will alter, and then keeps the
// old ones for any past version and copies the new ones in.
part of base

// An apply of fewer lines than this isn't worth waking other cores for.
const min_parallel_lines = 2048

// With more past versions, an apply takes a line that's replaced again for a recurring one, so that
// its time doesn't grow with their number.
const max_checked_versions = 64

// Makes a new version, in which the lines with these numbers, in order, come from `changes`.
pub fn Base.advance(edit self, changes: Layer, numbers: [Int]) {
  proved require changes.groups.size == @bytes.size.ceil_div(group_size)
    and changes.is_padded(@bytes.size)
  proved require is_ascending(numbers)
  claim @bytes.size == old @bytes.size
  claim every group: Size {
    every page in 0..64 {
      every position in 0..64 {
        spec number = number_of(group, page, position)
        line_in(@bytes, number)
          == if numbers.has(number) and changes.stored(group, page, position) is some(line) {
            line
          } else {
            line_in(old @bytes, number)
          }
      }
    }
  }

  claim every version: Version { @users_of(version) == (old self).users_of(version) }
  claim every version: Version {
    if @users_of(version) > 0 { @keeps(old self, version) }
  }

  @begin_version()
  is_parallel = numbers.size >= min_parallel_lines
  var plans = if is_parallel {
    parallel.filled_by(changes.groups.size, group => @plan(changes, numbers, group))
  } else {
    List.filled_by(changes.groups.size, group => @plan(changes, numbers, group))
  }

  @carry_out(plans, changes, is_parallel)
}

// What an apply does to a group: the lines that it alters, and those of them that may recur.
type Plan { altered: Bitmaps, recurring: Bitmaps }

// `numbers` are those of the changed lines in all groups. It returns none if this one has none.
simd fn Base.plan(self, changes: Layer, numbers: [Int], group: Size) -> Box<Plan>? {
  require group * group_size < @bytes.size
  claim if is_ascending(numbers) { @is_plan(result, changes, numbers, group) }

  pages = changes.groups[group]
  if pages.pages() == 0 { return none }
  listed = try @listed_lines(numbers, group)
  altered = lines_where(listed, (page, position) => {
    pages.whole_line(page, position) is some(line)
      and differ(line, @newest_line(group, page, position))
  })

  recurring = @recurring_lines(group, altered, pages)
  prove every page in 0..64 {
    every position in 0..64 {
      is_set(altered[page], position)
        == (is_set(listed[page], position)
          and changes.stored(group, page, position) is some(line)
          and line != line_in(@bytes, number_of(group, page, position)))
    }
  }

  Box.of(Plan { altered, recurring })
}

// Those of the altered lines that may be going back to bytes that a past version holds.
inline fn Base.recurring_lines(self, group: Size, altered: Bitmaps, changes: Group) -> Bitmaps {
  claim every page in 0..64 {
    every position in 0..64 {
      if is_set(altered[page], position) and not is_set(result[page], position) {
        is_new(@past, @past.size, changes.stored(page, position), group, page, position)
      }
    }
  }

  if @past.is_empty() { return no_lines }
  again = bitmaps_by(page => altered[page] & @traces[group].replaced[page])
  prove every page in 0..64 {
    every position in 0..64 {
      is_set(@traces[group].replaced[page], position)
        or is_new(@past, @past.size, changes.stored(page, position), group, page, position)
    }
  } by {
    unreplaced_is_newest(self, 0, group, page, position)
  }

  if @past.size > max_checked_versions or is_empty(again) { return again }
  var recurring = copy no_lines
  for index, past in @past {
    invariant every page in 0..64 {
      every position in 0..64 {
        if is_set(again[page], position) and not is_set(recurring[page], position) {
          is_new(@past, index, changes.stored(page, position), group, page, position)
        }
      }
    }

    past.replaced.prefetch(group + 1)
    kept = past.replaced.groups[group]
    if kept.pages() == 0 { continue }
    held = kept.bitmaps()
    add_lines(
      edit recurring,
      kept.same_lines(changes, bitmaps_by(page => again[page] & held[page])),
    )
  }

  recurring
}

// Alters the newest version, which nobody holds yet.
fn Base.carry_out(edit self, take plans: List<Box<Plan>?>, changes: Layer, is_parallel: Bool) {
  proved require @users == 0
    and plans.size == @bytes.size.ceil_div(group_size)
    and changes.is_padded(@bytes.size)
  proved require every group: Size {
    every page in 0..64 {
      every position in 0..64 {
        @is_line_safe(plan_of(plans, group), changes, group, page, position)
      }
    }
  }

  claim @bytes.size == old @bytes.size
  claim every group: Size {
    every page in 0..64 {
      every position in 0..64 {
        is_line_copied(old @bytes, @bytes, plan_of(plans, group), changes, group, page, position)
      }
    }
  }

  claim every version: Version { @users_of(version) == (old self).users_of(version) }
  claim every version: Version {
    if @users_of(version) > 0 { @keeps(old self, version) }
  }

  spec planned = plans
  if not @past.is_empty() {
    mark_traces(edit @traces, plans)
    keep_lines(edit @past[@past.size - 1].replaced, @bytes, edit plans, is_parallel)
  }

  copy_altered(edit @bytes, plans, changes, is_parallel)
  prove every group: Size {
    every page in 0..64 {
      every position in 0..64 {
        is_line_copied(old @bytes, @bytes, plan_of(planned, group), changes, group, page, position)
      }
    }
  } by {
    bytes_make_lines(old @bytes, @bytes, planned, changes, group, page, position)
  }

  prove every group: Size {
    every page in 0..64 {
      every position in 0..64 {
        is_line_traced(@past, @traces, @bytes, group, page, position)
      }
    }
  } by {
    kept_line_is_traced(
      old self,
      @past,
      @traces,
      @bytes,
      plan_of(planned, group),
      changes,
      group,
      page,
      position,
    )
  }

  prove every version: Version {
    @users_of(version) == (old self).users_of(version)
      and (@users_of(version) == 0 or @keeps(old self, version))
  } by {
    apply_keeps(old self, self, planned, changes, version)
  }
}

fn mark_traces(edit traces: [Trace], plans: [Box<Plan>?]) {
  require traces.size == plans.size
  claim every group in 0..traces.size {
    is_marked((old traces)[group], traces[group], plans[group])
  }

  for group in 0..traces.size {
    plan = plans[group] else continue
    add_lines(edit traces[group].replaced, plan.altered)
    add_lines(edit traces[group].recurring, plan.recurring)
  }
}

// Gives the latest past version each line that's about to be altered, unless it has an older copy.
fn keep_lines(edit kept: Layer, bytes: [u8], edit plans: [Box<Plan>?], is_parallel: Bool) {
  require kept.groups.size == plans.size
  claim identical(plans, old plans) and kept.groups.size == old kept.groups.size
  claim every group in 0..plans.size {
    has_kept((old kept).groups[group], kept.groups[group], bytes, plans[group], group)
  }

  kept.edit_groups(0, edit plans, is_parallel, (group, edit pages, edit account, edit plan) => {
    keep_group(edit pages, edit account, bytes, plan, group)
  })
}

fn keep_group(edit pages: Group, edit account: Usage, bytes: [u8], plan: Box<Plan>?, group: Size) {
  require group * group_size < bytes.size
  claim has_kept(old pages, pages, bytes, plan, group)

  altered = plan?.altered else return
  held = pages.bitmaps()
  pages.put_lines(
    edit account,
    bitmaps_by(page => altered[page] & ~held[page]),
    (page, position) => padded(line_of(bytes, line_number(group, page, position))),
  )
}

fn copy_altered(edit bytes: [u8], plans: [Box<Plan>?], changes: Layer, is_parallel: Bool) {
  claim every at in 0..bytes.size {
    bytes[at] == (new_byte(plans, changes, at) else (old bytes)[at])
  }

  if not is_parallel {
    for start in 0..bytes.size by group_size {
      invariant every at in 0..bytes.size {
        bytes[at]
          == if at < start {
            new_byte(plans, changes, at) else (old bytes)[at]
          } else {
            (old bytes)[at]
          }
      }

      copy_group(edit bytes[start..min(start + group_size, bytes.size)], start, plans, changes)
    }

    return
  }

  bytes.parallel_chunks(group_size, (start, edit chunk) => {
    invariant every at in 0..bytes.size {
      bytes[at]
        == if at < start {
          new_byte(plans, changes, at) else (old bytes)[at]
        } else {
          (old bytes)[at]
        }
    }

    copy_group(edit chunk, start, plans, changes)
  })
}

// `bytes` are those of one group, which begins at offset `start`.
inline fn copy_group(edit bytes: [u8], start: Size, plans: [Box<Plan>?], changes: Layer) {
  require start % group_size == 0, bytes.size <= group_size, start + bytes.size <= 1 << 56
  claim every i in 0..bytes.size {
    bytes[i] == (new_byte(plans, changes, start + i) else (old bytes)[i])
  }

  group = start / group_size
  if plans[group] is some(plan) { copy_lines(changes.groups[group], plan.altered, edit bytes) }
}

// Copies a set of a group's lines into its bytes.
simd fn copy_lines(pages: Group, wanted: Bitmaps, edit bytes: [u8]) {
  require bytes.size <= group_size
  claim every at in 0..bytes.size {
    spec (page, position) = (at / 4096, at / 64 % 64)
    bytes[at]
      == if is_set(wanted[page], position) and pages.stored(page, position) is some(line) {
        line[at % 64]
      } else {
        (old bytes)[at]
      }
  }

  for (page, position) in places(wanted) {
    invariant _rest.is_part_of(wanted)
    invariant every at in 0..bytes.size {
      spec (its_page, its_position) = (at / 4096, at / 64 % 64)
      bytes[at]
        == if is_set(wanted[its_page], its_position)
            and not _rest.has(its_page, its_position)
            and pages.stored(its_page, its_position) is some(line) {
              line[at % 64]
            } else {
              (old bytes)[at]
            }
    }

    copy_line(pages.held_line(page, position), line_number(0, page, position), 0, edit bytes)
  }
}
