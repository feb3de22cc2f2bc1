// How the week is being looked at. Nothing here changes what the station plays.
import ../rules/repeats { LookBack }
import ./desk

pub var look_back = LookBack.day_before

pub fn set_look_back(choice: LookBack) { @look_back = choice }

// The song of the selected category that stands out in the chart.
var picked_song: Size = 0
pub live followed: Size = if @picked_song < desk.category.songs { @picked_song } else { 0 }

pub fn follow(song: Size) { @picked_song = song }
