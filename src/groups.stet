// The age groups and regions that an answer has a row for.
import ./population { People, Population }
import ./weighting { Cell }

// The two ways to divide a population. Everyone is in just one group of each.
pub type Grouping = by_age | by_region

// `position` is the group's place in its population's list. A region's name is its id.
pub data Group { grouping: Grouping, position: Size, name: Text, people: People }

pub fn Grouping.groups_in(self, totals: Population) -> List<Group> {
  claim every i, group in result { group.grouping == self and group.position == i }
  claim match self {
    :by_age => result.map(it => it.people) == totals.age_groups.map(it => it.people)
    :by_region => result.map(it => it.people) == totals.regions.map(it => it.people)
      and result.map(it => it.name) == totals.regions.map(it => Text(it.id))
  }

  match self {
    :by_age => List.filled_by(totals.age_groups.size, i => age_group_at(totals, i))
    :by_region => List.filled_by(totals.regions.size, i => region_at(totals, i))
  }
}

fn age_group_at(totals: Population, position: Size) -> Group {
  name = totals.age_group_name(position)
  Group { grouping: :by_age, position, name, people: totals.age_groups[position].people }
}

fn region_at(totals: Population, position: Size) -> Group {
  region = totals.regions[position]
  Group { grouping: :by_region, position, name: region.id, people: region.people }
}

// The position of the group that has the cell's panelists.
pub fn Grouping.position_of(self, cell: Cell) -> Size {
  claim result == if self is :by_age { cell.age_group } else { cell.region }

  match self {
    :by_age => cell.age_group
    :by_region => cell.region
  }
}

// The cell has to be of the same population as the group.
pub fn Group.has(self, cell: Cell) -> Bool { @grouping.position_of(cell) == @position }

// The same group in another population that has the same groups. Its number of people may differ
// there, and so may a region's position.
pub fn Group.within(self, totals: Population) -> Group {
  match @grouping {
    :by_age => age_group_at(totals, @position)
    :by_region => {
      position = totals.find_region(@name) else panic("the populations have the same regions")
      region_at(totals, position)
    }
  }
}
