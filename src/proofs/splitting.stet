// What the steps of a search for a split promise each other.
part of splitting

pub spec fn all_fit(cores: [Core], all: [Piece]) -> Bool {
  every piece in all { can_take(cores, piece.core, piece.load) }
}

// The split is of the rest's task, and it fits if the pieces that were placed already do.
spec fn completes(split: Split, rest: Rest, cores: [Core]) -> Bool {
  split.task == rest.task
    and split.pieces.size <= rest.limit
    and (not all_fit(cores, rest.placed) or all_fit(cores, split.pieces))
}

// It's of the same task as the earlier rest, and its pieces fit if that one's do.
spec fn continues(rest: Rest, earlier: Rest, cores: [Core]) -> Bool {
  rest.task == earlier.task
    and rest.limit == earlier.limit
    and (not all_fit(cores, earlier.placed) or all_fit(cores, rest.placed))
}
