// Thins an object detector's overlapping rectangles to one per object, and scores the survivors
// against hand-drawn answers.

pub module

part src/rect, src/overlap_table
