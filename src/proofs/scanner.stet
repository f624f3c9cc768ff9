part of scanner

proof fn passes_over(quoted: [u8], count: Int) {
  require 0 <= count <= quoted.size, every i in 0..count { quoted[i] != '"' }
  decreases count
  claim unescaped(quoted) == quoted[..count] + unescaped(quoted[count..])

  if count > 0 { passes_over(quoted[1..], count - 1) }
}

spec fn Field.known(self) -> [Known] {
  match @cache {
    :short(cache) => cache.known
    :general(cache) => cache.known
  }
}

spec fn Field.group_size(self) -> Int {
  if @cache is :short(_) { 16 } else { 8 }
}

spec fn Field.follows(self, earlier: Field) -> Bool {
  @role == earlier.role
    and @cutter.terminator == earlier.cutter.terminator
    and @group_size() <= earlier.group_size()
}

spec fn is_cached(role: Role, coders: [Coder]) -> Bool {
  match role {
    :result => true
    :attribute(attribute) => attribute < coders.size and not coders[attribute].is_crowded
    :ignored => false
  }
}

spec fn Field.is_reliable(self, vocabulary: Vocabulary, coders: [Coder]) -> Bool {
  not is_cached(@role, coders) or every one in @known() {
    is_code_for(one.written, one.code, @role, vocabulary, coders)
  }
}

spec fn Scanner.can_resume_at(self, position: Int, row: Int) -> Bool {
  0 <= position < @fields.size
    and row % 8 == 0
    and (row % 16 == 0
      or @fields[position].group_size() == 8
      or not is_cached(@fields[position].role, @builder.coders))
}

// Whether it differs from an earlier state only in ways that reading a column can make it.
spec fn Scanner.follows(self, earlier: Scanner) -> Bool {
  @header.vocabulary == earlier.header.vocabulary
    and @fields.size == earlier.fields.size
    and all_follow(@builder.coders, earlier.builder.coders)
    and (every i, coder in @builder.coders {
      coder.is_crowded == earlier.builder.coders[i].is_crowded
    })
    and every i, field in @fields { field.follows(earlier.fields[i]) }
}

proof fn keeps_code(
  written: [u8],
  code: u32?,
  role: Role,
  vocabulary: Vocabulary,
  earlier: [Coder],
  coders: [Coder],
) {
  require all_follow(coders, earlier), is_cached(role, coders) == is_cached(role, earlier)
  claim if is_code_for(written, code, role, vocabulary, earlier) {
    is_code_for(written, code, role, vocabulary, coders)
  }
}

proof fn stays_reliable(
  fields: [Field],
  vocabulary: Vocabulary,
  earlier: [Coder],
  coders: [Coder],
) {
  require all_follow(coders, earlier),
    every field in fields { field.is_reliable(vocabulary, earlier) }
  claim every field in fields { field.is_reliable(vocabulary, coders) }
}

proof fn stays_read(earlier: Scanner, scanner: Scanner, position: Int, text: [u8]) {
  require scanner.follows(earlier), 0 <= position < scanner.fields.size
  claim every row in 0..batch_size {
    every start in 0..text.size {
      every next in 0..text.size + 1 {
        if earlier.has_read(position, row, text, start, next)
            and scanner.code_at(position, row) == earlier.code_at(position, row) {
          scanner.has_read(position, row, text, start, next)
        }
      }
    }
  } by {
    keeps_code(
      text[start..next - 1],
      scanner.code_at(position, row),
      scanner.fields[position].role,
      scanner.header.vocabulary,
      earlier.builder.coders,
      scanner.builder.coders,
    )
  }
}

proof fn skipped_cell_has_value(
  cell: [u8],
  suspects: Suspects,
  role: Role,
  vocabulary: Vocabulary,
  coders: [Coder],
) {
  require suspects.include(vocabulary.missing), suspects.rule_out(cell), cell.size <= 1 << 48
  require role is :ignored
    or (role is :attribute(attribute) and attribute < coders.size and coders[attribute].is_crowded)

  spec code = u32(if role is :ignored { 0 } else { 1 })
  claim is_code_for(cell, code, role, vocabulary, coders)

  cells.is_no_missing_word(suspects, vocabulary.missing, cell)
}
