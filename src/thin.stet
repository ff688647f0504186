// Removes duplicate detections, by greedy non-maximum suppression. The terms in the claims are
// defined in thin_specs.stet, and thin_methods.stet chooses how the work is done.

part of overlap

pub data Thinned {
  // One detection for each object, with the most confident first.
  survivors: List<Detection>,
  // Where each survivor was in the input.
  sources: List<Size>,
  // For each detection of the input, the position in `survivors` of the one that stands for it.
  survivor_of: List<Size>,
}

// Takes the detections from most to least confident, with ties in their input order. Each is
// removed if a survivor of its label overlaps it by more than `max_overlap`, and then names the
// first such survivor. Otherwise it survives.
pub fn thin(detections: [Detection], max_overlap: Overlap = 0.5) -> Thinned {
  claim result.accounts_for(detections)
  claim result.has_edges_of(detections)
  claim result.loses_no_object(detections, max_overlap)
  tested claim result.removes_only_duplicates(detections, max_overlap)
  tested claim result.names_first_keeper(detections, max_overlap)

  // No duplicate survives.
  tested claim every j, later in result.survivors {
    every earlier in result.survivors[..j] { not is_duplicate(earlier, later, max_overlap) }
  }

  thin_with(detections, max_overlap, :dropped)
}
