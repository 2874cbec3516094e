part of takeoff

spec fn follow_on(pieces: [Piece]) -> Bool {
  every i in 1..pieces.size { pieces[i].start == pieces[i - 1].end() }
}

// The span of each group of fillers covers all of its first piece.
proof fn groups_run_rightward(pieces: [Piece]) {
  require follow_on(pieces)
  claim every group in pieces.split_where(piece => piece.role() != :filler) {
    group.size == 0 or group[0].end() <= group[group.size - 1].end()
  }

  if pieces.find_where(piece => piece.role() != :filler) is some(end) {
    runs_rightward(pieces[..end])
    groups_run_rightward(pieces[end + 1..])
  } else {
    // They're all filler, and so make one group.
    runs_rightward(pieces)
  }
}

proof fn runs_rightward(pieces: [Piece]) {
  require follow_on(pieces)
  claim pieces.size == 0 or pieces[0].end() <= pieces[pieces.size - 1].end()

  if pieces.size > 1 { runs_rightward(pieces[..pieces.size - 1]) }
}
