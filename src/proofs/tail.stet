// How a file's samples change as bytes are added to it.
part of tail

proof fn add_part_of_line(bytes: [u8], more: [u8]) {
  require not more.has('\n')
  claim samples_in(bytes + more) == samples_in(bytes)
  claim last_line(bytes + more) == last_line(bytes) + more

  if more.size > 0 { add_part_of_line(bytes, more[..more.size - 1]) }
}

proof fn end_line(bytes: [u8], line: [u8]) {
  require not line.has('\n')
  claim samples_in(bytes + line + ['\n']) == samples_in(bytes) + sample_on(last_line(bytes) + line)
  claim last_line(bytes + line + ['\n']).size == 0

  add_part_of_line(bytes, line)
}

proof fn samples_only_grow(earlier: [u8], later: [u8]) {
  about samples_in(earlier), samples_in(later)
  claim if earlier.is_prefix_of(later) { samples_in(earlier).is_prefix_of(samples_in(later)) }

  if earlier.size < later.size { samples_only_grow(earlier, later[..later.size - 1]) }
}
