// The changes that can be made to a mix's clocks: trading a slot, and adding, editing or removing a
// daypart.
part of mix

// Trades in one clock, and does nothing if that doesn't allow it.
pub fn Mix.trade(edit self, owner: Size?, trade: Trade) {
  require @has_clock(owner)
  claim @categories == old @categories and have_same_dayparts(old self, self)
  claim clock.is_traded((old self).clock_of(owner), @clock_of(owner), trade)
  claim owner is none or @usual == old @usual
  claim every at, it in old @dayparts { owner == at or @dayparts[at] == it }

  if owner is some(index) { @dayparts[index].clock.trade(trade) } else { @usual.trade(trade) }
}

pub fn Mix.unused_letter(self) -> Letter? {
  Letter.all.first_where(letter => @dayparts.count(it => it.letter == letter) == 0)
}

// A new daypart starts as a copy of the usual hour. Returns its index, or none if the mix has no
// room for another, or it doesn't fit.
pub fn Mix.add_daypart(edit self, name: Str, times: Times) -> Size? {
  spec before = old @dayparts
  claim @categories == old @categories and @usual == old @usual
  claim (result is not none) == (before.size < 6 and daypart.fits(name, times, before))
  claim if result is some(index) {
    added = Daypart { letter: @dayparts[index].letter, name, times, clock: @usual }
    index == before.size and @dayparts == before + [added]
  } else {
    identical(self, old self)
  }

  proof letters_add_up(@dayparts)
  letter = try @unused_letter()
  if daypart.problem(name, times, @dayparts) is not none { return none }
  @dayparts.push(Daypart { letter, name, times, clock: @usual })
  @dayparts.size - 1
}

// Does nothing if the name and times don't fit beside the other dayparts'.
pub fn Mix.change_daypart(edit self, index: Size, name: Str, times: Times) {
  require index < @dayparts.size
  spec before = old @dayparts
  claim @categories == old @categories and @usual == old @usual
  claim if daypart.fits(name, times, before.without(index)) {
    @dayparts == before.with_item_at(index, Daypart { ..before[index], name, times })
  } else {
    identical(self, old self)
  }

  var others = copy @dayparts
  changed = others.remove(index)
  if daypart.problem(name, times, others) is not none { return }
  @dayparts[index] = Daypart { ..changed, name, times }
}

// Its hours go back to the usual hour.
pub fn Mix.remove_daypart(edit self, index: Size) {
  require index < @dayparts.size
  claim @categories == old @categories and @usual == old @usual
  claim @dayparts == (old @dayparts).without(index)

  _ = @dayparts.remove(index)
}
