// Why the windows give back just what they were given.
part of waiting

proof fn counts_by_run(block: Piece, runs: [Run], later: Size) {
  require every run in runs { run.slice == later }
  claim every entry: Whole {
    every slice: Size {
      copies_in_runs(block, runs, entry, slice)
        == if slice == later {
          runs.flat_map(run => block.entries(run.from, run.to)).count_of(entry)
        } else {
          0
        }
    }
  }

  if runs.size > 0 { counts_by_run(block, runs[..runs.size - 1], later) }
}
