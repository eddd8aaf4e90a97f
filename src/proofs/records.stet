// Why a record can be found among others.
part of records

proof fn splits_at(all: [List<u8>], count: Int) {
  require 0 <= count <= all.size
  claim if count == all.size {
    all[..count] == all
  } else {
    all[..count + 1].flat_map(record => record)
        == all[..count].flat_map(record => record) + all[count]
      and all.flat_map(record => record)
        == all[..count].flat_map(record => record)
          + all[count]
          + all[count + 1..].flat_map(record => record)
  }
}
