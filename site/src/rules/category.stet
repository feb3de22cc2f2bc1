// A category is a list of songs that plays in a loop.
import ./rotation { ListSize }

// Each category of a mix has a color of its own, which limits how many there can be.
pub type Color = violet | teal | gold | blue | pink | lime

// `titles` name the first songs on the list. Any beyond its size are kept in case it grows again.
pub data Category { name: Text, color: Color, songs: ListSize, titles: List<Text> = [] }

// A different number of titles resizes the list to hold them.
pub spec fn size_with(titles: [Text], had: Size, songs: ListSize) -> ListSize {
  if titles.size != had and 1 <= titles.size <= 999 { titles.size } else { songs }
}

pub const new_list_size = 31

// The size that a category's list has once it's given these titles. With no category, it's the size
// that a new one would have.
pub fn size_after(category: Category?, titles: [Text]) -> ListSize {
  claim result
    == size_with(titles, category?.titles.size else 0, category?.songs else new_list_size)

  it = category else return ListSize.of(titles.size) else new_list_size
  if titles.size == it.titles.size { it.songs } else { ListSize.of(titles.size) else it.songs }
}
