// Going back to Monday.
part of week

pub type Beginning = new_town | same_town

pub fn Week.begin_again(edit self, beginning: Beginning, lot: Size) {
  claim @asked.is_empty()
  claim (@town == old @town) == (beginning == :same_town)
  claim if beginning == :new_town { 1 <= @town.size <= 3 }

  self = Week(if beginning == :same_town { @town } else { draw(lot, last: @town) })
}
