// The steps for the proofs about a mix's changes.
part of mix

proof fn colors_add_up(categories: [Category]) {
  claim categories.size
    == Color.all.sum(color => categories.count(category => category.color == color))
}

proof fn letters_add_up(dayparts: [Daypart]) {
  claim dayparts.size == Letter.all.sum(letter => dayparts.count(it => it.letter == letter))
}

// A list's pace goes by the clocks alone.
proof fn pace_is_kept(before: Mix, after: Mix, index: Size) {
  require has_same_clocks(before, after) and index < before.categories.size
  claim after.rotation(index).pace == before.rotation(index).pace

  prove after.shares_of(index) == before.shares_of(index)
}

// Resizing a list changes the size of its rotation, and nothing else about any rotation.
pub proof fn resizing_changes_one_rotation(before: Mix, after: Mix, index: Size, songs: ListSize) {
  require index < before.categories.size and is_resized(before, after, index, songs)

  spec resized = Rotation { ..before.rotation(index), songs }
  claim after.rotations() == before.rotations().with_item_at(index, resized)

  prove every at in 0..before.categories.size {
    after.rotation(at).pace == before.rotation(at).pace
  } by {
    pace_is_kept(before, after, at)
  }
}
