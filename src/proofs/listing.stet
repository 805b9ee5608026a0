// Why a name splits into a stem and digits in just one way, and why packing those digits with a
// side loses no file and mixes up none.
part of listing

spec fn stem_size_of(name: [u8]) -> Int {
  claim 0 <= result <= name.size and is_stem(name[..result]) and are_digits(name[result..])

  if name.last() is some(last) and '0' <= last <= '9' {
    stem_size_of(name[..name.size - 1])
  } else {
    name.size
  }
}

spec fn stem_of(name: [u8]) -> [u8] { name[..stem_size_of(name)] }

spec fn digits_of(name: [u8]) -> [u8] { name[stem_size_of(name)..] }

spec fn is_stem(text: [u8]) -> Bool { text.size == 0 or not '0' <= text[text.size - 1] <= '9' }

spec fn are_digits(text: [u8]) -> Bool {
  every byte in text { '0' <= byte <= '9' }
}

proof fn splits_one_way(stem: [u8], digits: [u8]) {
  require is_stem(stem), are_digits(digits)
  decreases digits.size
  claim stem_size_of(stem + digits) == stem.size
  claim stem_of(stem + digits) == stem and digits_of(stem + digits) == digits

  if digits.size > 0 { splits_one_way(stem, digits[..digits.size - 1]) }
}

spec fn short_code(digits: [u8]) -> Int { value_of_digits(['1'] + digits, 10) }

// Whether this is the code of some digits that are few enough to have one.
spec fn is_short_code(code: Int) -> Bool {
  code >= 1 and decimal(code)[0] == '1' and decimal(code).size <= most_short_digits + 1
}

// What `pack` makes of a file, and the parts of such a number.
spec fn packed(digits: [u8], side: Side) -> Int { short_code(digits) * 2 + Int(side) }

spec fn is_packed(number: Int) -> Bool { number >= 0 and is_short_code(code_in(number)) }

spec fn code_in(number: Int) -> Int { number / 2 }

spec fn digits_in(number: Int) -> [u8] { decimal(code_in(number))[1..] }

spec fn side_in(number: Int) -> Side {
  if number % 2 == 0 { :first } else { :second }
}

proof fn code_has_its_digits(digits: [u8]) {
  require are_digits(digits)
  claim short_code(digits) >= 1 and decimal(short_code(digits)) == ['1'] + digits
  claim decimal(short_code(digits))[1..] == digits
}

proof fn digits_have_their_code(code: Int) {
  require is_short_code(code)
  claim are_digits(decimal(code)[1..]) and short_code(decimal(code)[1..]) == code
}

spec fn is_in_short(file: EntryFile, stem: [u8], short: [Int]) -> Bool {
  stem_of(file.name) == stem
    and digits_of(file.name).size <= most_short_digits
    and short.has(packed(digits_of(file.name), file.side))
}

spec fn is_in_long(file: EntryFile, stem: [u8], long: [(Text, Side)]) -> Bool {
  stem_of(file.name) == stem
    and digits_of(file.name).size > most_short_digits
    and any each in long { each.0 == digits_of(file.name) and each.1 == file.side }
}

spec fn Numbers.has(self, stem: [u8], file: EntryFile) -> Bool {
  is_in_short(file, stem, @short) or is_in_long(file, stem, @long)
}

spec fn are_short(short: [Int]) -> Bool {
  every number in short { is_packed(number) }
}

spec fn are_long(long: [(Text, Side)]) -> Bool {
  every each in long { are_digits(each.0) and each.0.size > most_short_digits }
}

spec fn is_valid(by_stem: Map<Text, Numbers>) -> Bool {
  every stem, numbers in by_stem {
    is_stem(stem)
      and not stem.bytes.has('/')
      and are_short(numbers.short)
      and are_long(numbers.long)
  }
}

spec fn is_found(by_stem: Map<Text, Numbers>, file: EntryFile) -> Bool {
  any stem, numbers in by_stem { numbers.has(stem, file) }
}

// A short number stands for just one file.
proof fn file_of_number(stem: [u8], number: Int, file: EntryFile) {
  require is_stem(stem), is_packed(number)
  claim is_in_short(file, stem, [number])
    == (file.name == stem + digits_in(number) and file.side == side_in(number))

  code_has_its_digits(digits_of(file.name))
}

proof fn last_section(sections: [Names]) {
  spec earlier = sections[..max(sections.size - 1, 0)]
  claim if sections.last() is some(last) {
    names_in(sections) == names_in(earlier) + last.all() and every file: EntryFile {
      is_in_sections(sections, file) == (is_in_sections(earlier, file) or last.has(file))
    }
  }
}
