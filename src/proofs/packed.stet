// The file, byte by byte. `encode` is proved to follow this, and `decode` to accept it.
part of packed

spec fn Outline.is_sound(self) -> Bool {
  (ends, picks) = (threads_of(@warp).size, threads_of(@weft).size)
  1 <= @shafts <= ends <= Size.largest()
    and 1 <= @lifts <= picks <= Size.largest()
    and sequence_code.is_sequence(@warp, ends, @shafts)
    and sequence_code.is_sequence(@weft, picks, @lifts)
}

spec fn Outline.counts(self) -> Counts {
  require @is_sound()

  Counts {
    ends: threads_of(@warp).size,
    picks: threads_of(@weft).size,
    shafts: @shafts,
    lifts: @lifts,
  }
}

spec fn Outline.count_bytes(self) -> [u8] {
  leb128.encoding(threads_of(@warp).size)
    + leb128.encoding(threads_of(@weft).size)
    + leb128.encoding(@shafts)
    + leb128.encoding(@lifts)
}

spec fn Outline.header(self) -> [u8] { magic.bytes + [version] + @count_bytes() }

// The bytes that the two sequences take.
spec fn Outline.code_size(self) -> Int {
  (sequence_code.code_bits(@warp, @shafts) + sequence_code.code_bits(@weft, @lifts) + 7) / 8
}

spec fn Outline.is_spelled(self, data: [u8]) -> Bool {
  sequence_code.spells_sequence(data, 0, @warp, @shafts)
    and sequence_code.spells_sequence(data, sequence_code.code_bits(@warp, @shafts), @weft, @lifts)
}

// Whether these bytes are the two sequences, whatever follows them.
spec fn Outline.is_code(self, code: [u8]) -> Bool {
  code.size == @code_size() and every data: List<u8> {
    if code.is_prefix_of(data) { @is_spelled(data) }
  }
}

spec fn Outline.table_start(self) -> Int { @header().size + @code_size() }
spec fn Outline.table_end(self) -> Int { @table_start() + @shafts * matrix.size_for(@lifts) }
spec fn Outline.file_size(self) -> Int { @table_end() + checksum.size }

spec fn Outline.row_in(self, file: [u8], shaft: Int) -> [u8] {
  matrix.row_in(file, @table_start(), @lifts, shaft)
}

// Whether this is a well-formed file with this outline.
spec fn Outline.is_in(self, file: [u8]) -> Bool {
  @is_sound()
    and @header().size <= @table_start() <= @table_end()
    and file.size == @file_size()
    and file[..@header().size] == @header()
    and @is_code(file[@header().size..@table_start()])
    and (every shaft in 0..@shafts { matrix.has_no_stray_bits(@row_in(file, shaft), @lifts) })
    and has_right_checksum(file)
}

spec fn Outline.may_cut_at(self, at: Int) -> Bool {
  at <= @table_end() and matrix.is_between_rows(at, @table_start(), @lifts)
}

spec fn Outline.is_cut_between_rows(self, pieces: [List<u8>]) -> Bool {
  every k in 1..pieces.size { @may_cut_at(offset(pieces, k)) }
}

// Whether it has the threads of this outline, and the table of this file.
spec fn Packed.is_from(self, file: [u8], written: Outline) -> Bool {
  @outline.shafts == written.shafts
    and @outline.lifts == written.lifts
    and threads_of(@outline.warp) == threads_of(written.warp)
    and threads_of(@outline.weft) == threads_of(written.weft)
    and every shaft in 0..written.shafts { @crossings.row(shaft) == written.row_in(file, shaft) }
}

// What's left of such a file's pieces once its checksum is cut off.
spec fn Outline.has_fields_in(self, pieces: [List<u8>]) -> Bool {
  @is_sound()
    and pieces.size > 0
    and @header().size <= pieces[0].size
    and @count_bytes().is_prefix_of(pieces[0][magic.size + 1..])
    and @is_spelled(pieces[0][@header().size..])
    and joined(pieces).size == @table_end()
    and matrix.has_whole_rows(pieces, @table_start(), @lifts)
}

proof fn makes_file(file: Contents, outline: Outline, code: [u8]) {
  require file.form is :bits,
    file.has_checksum,
    file.head == outline.header() + code,
    outline.is_code(code)
  require file.rows.height() == outline.shafts, file.rows.width() == outline.lifts

  claim if outline.is_sound() { outline.is_in(file.bytes()) }
  claim every shaft in 0..outline.shafts {
    every lift in 0..outline.lifts {
      matrix.is_set(outline.row_in(file.bytes(), shaft), lift) == file.rows.at(lift, shaft)
    }
  } by {
    contents.has_rows_as_bits(file, shaft)
  }

  prove every shaft in 0..outline.shafts {
    matrix.has_no_stray_bits(outline.row_in(file.bytes(), shaft), outline.lifts)
  } by {
    contents.has_rows_as_bits(file, shaft)
  }

  contents.starts_with_head(file)
}

proof fn has_both_ends(pieces: [List<u8>], written: Outline) {
  require pieces.size > 0, written.is_in(joined(pieces)), written.is_cut_between_rows(pieces)

  claim magic.bytes.is_prefix_of(pieces[0]) and pieces[pieces.size - 1].size >= checksum.size

  joining.piece_is_at_its_offset(pieces, 0)
  joining.piece_is_at_its_offset(pieces, pieces.size - 1)
}

proof fn leaves_fields(before: [List<u8>], pieces: [List<u8>], written: Outline) {
  file = joined(before)

  require before.size == pieces.size > 0,
    pieces[0].size <= 1 << 48,
    written.is_in(file),
    written.is_cut_between_rows(before)
  require joined(pieces) == file[..file.size - checksum.size]
  require every k in 0..pieces.size { offset(pieces, k) == offset(before, k) }

  claim written.has_fields_in(pieces) and pieces[0].get(magic.size) == version
  claim every shaft in 0..written.shafts {
    written.row_in(joined(pieces), shaft) == written.row_in(file, shaft)
  }

  (header, size) = (written.header(), matrix.size_for(written.lifts))
  joining.piece_is_at_its_offset(pieces, 0)
  index_splits(written.shafts, 0, size)
  prove every k in 1..pieces.size + 1 { written.may_cut_at(offset(pieces, k)) }
  prove pieces[0][..written.table_start()] == file[..written.table_start()]
  prove pieces[0][..header.size] == header
  prove file[header.size..written.table_start()].is_prefix_of(pieces[0][header.size..])
  prove every shaft in 0..written.shafts {
    written.row_in(joined(pieces), shaft) == written.row_in(file, shaft)
  }
}

// Whether the bytes start with this number, as `varint_size` reads it.
spec fn starts_with_number(bytes: [u8], number: Size) -> Bool {
  leb128.end(bytes, 0) == leb128.encoding(number).size and leb128.first(bytes) == number
}

spec fn after_number(bytes: [u8]) -> [u8] { bytes[leb128.end(bytes, 0)..] }

proof fn counts_read_back(bytes: [u8], written: Outline) {
  second = after_number(bytes)
  third = after_number(second)
  fourth = after_number(third)

  require written.is_sound(), written.count_bytes().is_prefix_of(bytes)

  claim starts_with_number(bytes, written.counts().ends)
    and starts_with_number(second, written.counts().picks)
  claim starts_with_number(third, written.shafts) and starts_with_number(fourth, written.lifts)

  // Each number ends where the next begins.
  leb128.reads_back(bytes, u64(written.counts().ends))
  leb128.reads_back(second, u64(written.counts().picks))
  leb128.reads_back(third, u64(written.shafts))
  leb128.reads_back(fourth, u64(written.lifts))
}

pub proof fn header_fits(file: [u8], written: Outline) {
  require written.is_in(file)

  claim written.header().is_prefix_of(file[..min(file.size, max_header_size)])

  counts_read_back(written.count_bytes(), written)
}
