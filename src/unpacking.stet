// Turns a packed design, or a sample of it, into the file that `unpack` writes.
import ./contents { Contents }
import ./output { Output }
import ./packed { Outline, Packed }
import ./pbm
import ./ranges { Range, Span }
import ./regrouping
import ./spares
import ./wif_writer { Layout, LoomFile }

pub type Format = picture | text | loom(Layout)

pub type Refusal =
  | ends_past_edge(count: Size)  // the design has only this many
  | picks_past_edge(count: Size)
  | too_large
  | has_spares

// The threads that were asked for. A range that's left out means all of them.
pub data Selection { ends: Range?, picks: Range? }

// Any range makes it a sample, even one that takes in everything.
pub fn Selection.is_sample(self) -> Bool { @ends is not none or @picks is not none }

pub fn output_of(take design: Packed, selection: Selection, format: Format) -> Output
    fails Refusal {
  spec whole = old design
  spec left = (selection.ends?.first else 1) - 1
  spec right = selection.ends?.last else whole.warp().size
  spec top = (selection.picks?.first else 1) - 1
  spec bottom = selection.picks?.last else whole.weft().size

  // A range is refused if it goes past the edge, and is never trimmed or filled out.
  claim if right > whole.warp().size or bottom > whole.weft().size { fails }
  claim if succeeds { result.size() == (right - left, bottom - top) }

  // It has exactly the design's crossings at those ends and picks.
  claim if succeeds {
    every x in 0..right - left {
      every y in 0..bottom - top { result.at(x, y) == whole.at(left + x, top + y) }
    }
  }

  // Only a sample leaves any threads out.
  claim if succeeds and not selection.is_sample() {
    result.size() == (whole.warp().size, whole.weft().size)
  }

  // Nothing else is refused, unless it's too large or is a loom file of a design with spares.
  claim if fails {
    right > whole.warp().size
      or bottom > whole.weft().size
      or (right - left) * (bottom - top) > Size.largest()
      or (format is :loom(_) and spares.are_in returned true)
  }

  (ends, picks) = selection.spans_in(design.outline)
  match format {
    :picture => :rows(pbm.contents_of(design.cut(ends, picks).unpack()))
    :text => :rows(Contents { rows: design.cut(ends, picks).unpack(), form: :text })
    :loom(_) if spares.are_in(design) => fail Refusal.has_spares
    :loom(layout) if selection.is_sample() =>
      :loom(regrouped_loom_file(design.cut(ends, picks), layout))
    :loom(layout) => :loom(LoomFile.new(design, layout))
  }
}

// Returns where its ends and its picks lie in the design, if they fit both that and a file.
fn Selection.spans_in(self, design: Outline) -> (Span, Span) fails Refusal {
  ends = ranges.span_of(@ends, design.ends()) else fail Refusal.ends_past_edge(design.ends())
  picks = ranges.span_of(@picks, design.picks()) else fail Refusal.picks_past_edge(design.picks())
  if i128(ends.size()) * picks.size() > Size.largest() { fail Refusal.too_large }
  (ends, picks)
}

fn regrouped_loom_file(take sample: Packed, layout: Layout) -> LoomFile {
  regrouped = regrouping.regroup(sample)
  if spares.are_in(regrouped) { panic("a regrouped sample has shafts or lifts to spare") }
  LoomFile.new(regrouped, layout)
}
