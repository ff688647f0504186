// Finds the pairs of a detection and an answer that may decide a verdict. Each answer is compared
// with tiles of detections.

import cpu/filters
import cpu/simd512
import ../overlap { Answer, Bars, Detection, lesser }
import ./columns { Columns, Probe, Shares, first_lanes, lanes }
import ./grid { Layout, most_tiles_per_rect }
import ./order { Position }

// Comparing each detection with this many answers costs less than finding its cell.
const few_answers = 64

// This keeps memory in proportion to the input, even if everything overlaps everything.
const most_contacts_per_rect = 8

// Has the positions of each pair's detection and of its answer.
pub data Contacts { detections: List<Position>, answers: List<Position> }

// Returns every pair that meets the `on` bar, or has one label and meets the `near` bar, and maybe
// some that fall just short. Returns none if the rectangles would be better searched with a tree.
pub simd fn find(detections: [Detection], answers: [Answer], bars: Bars) -> Contacts? {
  simd512.enable()
  if answers.size > few_answers { return find_by_grid(detections, answers, bars) }

  var columns = Columns(detections.size), labels = List.filled(detections.size + lanes, u32(0))
  for at, detection in detections {
    columns.put(at, detection.rect)
    labels[at] = detection.label
  }

  if not columns.measure() { return none }
  positions = List.filled_by(detections.size + lanes, at => u32.wrap(at))
  var search = Search(columns, labels, positions, bars)
  for at, answer in answers {
    search.compare(try Probe.of(answer.rect), answer.label, u32(at), 0, detections.size)
  }

  search.finish()
}

simd fn find_by_grid(detections: [Detection], answers: [Answer], bars: Bars) -> Contacts? {
  simd512.enable()
  rects = detections.map(detection => detection.rect)
  var layout = try Layout(rects, lesser(bars.on, bars.near))
  var labels = List.filled(detections.size + lanes, u32(0))
  for at, slot in layout.slots { labels[slot] = detections[at].label }

  var search = Search(take layout.columns, labels, take layout.positions, bars)
  var tiles_left = (detections.size + answers.size) * most_tiles_per_rect
  most_contacts = (detections.size + answers.size) * most_contacts_per_rect
  for at, answer in answers {
    probe = try Probe.of(answer.rect)
    if probe.area.is_nan() { continue }
    tiles_left -= layout.grid.each_span(probe, (start, end) => {
      search.compare(probe, answer.label, u32(at), start, end)
    })

    if tiles_left < 0 or search.count > most_contacts { return none }
  }

  search.finish()
}

type Search {
  columns: Columns,
  // Each slot's label and position, and a tile's worth of padding.
  labels: List<u32>,
  positions: List<Position>,
  same_label_share: F32,
  other_label_share: F32,
  // The first `count` of these are in use.
  contacts: Contacts = Contacts { detections: [], answers: [] },
  count: Size = 0,
}

inline fn Search.new(
  take columns: Columns,
  take labels: List<u32>,
  take positions: List<Position>,
  bars: Bars,
) -> Search {
  same_label_share = Shares(lesser(bars.on, bars.near)).low
  Search { columns, labels, positions, same_label_share, other_label_share: Shares(bars.on).low }
}

// Compares the answer at `at` with the slots `start..end`.
inline fn Search.compare(
  edit self,
  probe: Probe,
  label: u32,
  at: Position,
  start: Size,
  end: Size,
) {
  room = @count + end - start + lanes
  if @contacts.detections.size < room {
    @contacts.detections.grow_to(room + 256, 0)
    @contacts.answers.grow_to(room + 256, 0)
  }

  var tile = start
  while tile < end {
    labels = @labels[tile..tile + lanes]
    var shares = [F32(0); lanes]
    for k in 0..lanes {
      shares[k] = if labels[k] == label { @same_label_share } else { @other_label_share }
    }

    found = @columns.sharing_by_lane(tile, probe, shares) & first_lanes(end - tile)
    if found != 0 {
      var row = [u32(0); lanes]
      row.copy_from(@positions[tile..tile + lanes])
      @contacts.answers[@count..@count + lanes].fill(at)
      @count = filters.append_selected_u32(row, found, edit @contacts.detections, @count)
    }

    tile += lanes
  }
}

inline fn Search.finish(take self) -> Contacts {
  var contacts = take @contacts
  contacts.detections.truncate(@count)
  contacts.answers.truncate(@count)
  contacts
}
