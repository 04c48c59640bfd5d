// Lemmas on checksums.
part of storage

proof fn checksum_goes_on(first: [u8], second: [u8]) {
  claim crc.crc64_of(crc.crc64_of(0, first), second) == crc.crc64_of(0, first + second)
}

proof fn nothing_has_no_checksum() { claim crc.crc64_of(0, []) == 0 }

proof fn these_combine(first: [u8], second: [u8]) {
  require checksums_combine(), second.size <= 1 << 56
  claim crc64.combine(crc.crc64_of(0, first), crc.crc64_of(0, second), second.size)
    == crc.crc64_of(0, first + second)

  parts = TwoParts { first, second }
  unfold checksums_combine()
  prove crc64.combine(
    crc.crc64_of(0, parts.first),
    crc.crc64_of(0, parts.second),
    parts.second.size,
  ) == crc.crc64_of(0, parts.first + parts.second)
}
