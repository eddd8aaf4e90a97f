// Why a record can be found among others.
part of records

proof fn same_header(longer: [u8], record: [u8]) {
  require header_bytes <= record.size, record.is_prefix_of(longer)
  claim every which: Word { field(longer, which) == field(record, which) }
}

proof fn splits_at(all: [List<u8>], count: Int) {
  require 0 <= count <= all.size
  claim if count == all.size {
    all[..count] == all
  } else {
    all[..count + 1].flat_map(record => record)
        == all[..count].flat_map(record => record) + all[count]
      and all.flat_map(record => record)
        == all[..count].flat_map(record => record)
          + all[count]
          + all[count + 1..].flat_map(record => record)
  }

  if count < all.size {
    flat_map_join(all[..count], [all[count]], record => record)
    flat_map_join(all[..count + 1], all[count + 1..], record => record)
  }
}
