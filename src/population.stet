// The known totals that the panel is weighted to.
import json { Json }
import time { Date }
import ./names { Name }

pub type People = Int where 1 <= it <= 100_000_000
pub type Age = Int where 0 <= it <= 120

// An age group runs up to where the next one starts, and the last has no end.
pub data AgeGroup { from_age: Age, people: People }
pub data Region { id: Name, people: People }

pub type AgeGroups = List<AgeGroup> where 1 <= it.size <= 30
pub type Regions = List<Region> where 1 <= it.size <= 100

pub data Population is Json { age_groups: AgeGroups, regions: Regions }

pub fn Population.people(self) -> Int { @age_groups.sum(group => group.people) }

// Returns none for someone who's younger than the first group, and so isn't in the population.
pub fn Population.find_age_group(self, age: Int) -> Size? {
  claim (result is none) == every group in @age_groups { age < group.from_age }
  claim if result is some(i) {
    i < @age_groups.size
      and @age_groups[i].from_age <= age
      and every later in @age_groups[i + 1..] { age < later.from_age }
  }

  @age_groups.find_last_where(group => group.from_age <= age)
}

// Such as "15-24" or "65+".
pub fn Population.age_group_name(self, index: Size) -> Text {
  youngest = @age_groups[index].from_age
  next = @age_groups.get(index + 1) else return "{youngest}+"
  "{youngest}-{next.from_age - 1}"
}

pub fn Population.find_region(self, id: Str) -> Size? {
  claim (result is none) == every region in @regions { region.id != id }
  claim if result is some(i) { i < @regions.size and @regions[i].id == id }

  @regions.find_where(region => region.id == id)
}

// The numbers of people may differ, and so may the regions' order.
pub fn Population.has_same_groups(self, other: Population) -> Bool {
  claim result == have_same_groups(self, other)

  @age_groups.map(group => group.from_age) == other.age_groups.map(group => group.from_age)
    and @regions.all(region => other.find_region(region.id) is not none)
    and other.regions.all(region => @find_region(region.id) is not none)
}

pub spec fn have_same_groups(a: Population, b: Population) -> Bool {
  a.age_groups.size == b.age_groups.size
    and (every i, group in a.age_groups { group.from_age == b.age_groups[i].from_age })
    and (every region in a.regions { b.regions.any(it => it.id == region.id) })
    and every region in b.regions { a.regions.any(it => it.id == region.id) }
}

// Someone who was born on 29 February gets older on 1 March in other years.
pub fn age_on(day: Date, born: Date) -> Int {
  // They have had that birthday, and not the next.
  claim (born.year + result, born.month, born.day) <= (day.year, day.month, day.day)
  claim (day.year, day.month, day.day) < (born.year + result + 1, born.month, born.day)

  has_had_birthday = (day.month, day.day) >= (born.month, born.day)
  day.year - born.year - if has_had_birthday { 0 } else { 1 }
}
